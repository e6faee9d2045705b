LAYOUT
  150x3 standpipe 50x3 up 40 100x1.75 fog150

EQUIPMENT
  2 x  1.75 in hose (50 ft section)
  4 x  3 in hose (50 ft section)
  1 x  standpipe appliance (2 inlets)
  1 x  fog150 nozzle (150 gpm at 100 psi)

STEP 1. Add up the nozzles beyond each line
  L1  pump to fog150  150 gpm

STEP 2. Find the pressure lost in each line
  Friction loss = coefficient x (length / 100 ft) x (flow / 100 gpm)^2
  Friction and height are rounded to the nearest 0.1 psi.

  L1  150 ft of 3 in hose     0.8 x (150/100) x (150/100)^2    2.7 psi
      standpipe               from the tables                 25.0 psi
      50 ft of 3 in hose      0.8 x (50/100) x (150/100)^2     0.9 psi
      up 40 ft                0.5 x 40                        20.0 psi
      100 ft of 1.75 in hose  15.5 x (100/100) x (150/100)^2  34.9 psi
      total                                                   83.5 psi

STEP 3. Add up each branch, from the pump to its nozzle
  Branch  Nozzle  Nozzle + line losses     Demand   Excess
  L1      fog150  100.0 + 83.5          183.5 psi  0.0 psi

ANSWER
  Pump pressure: 183.5 psi at 150 gpm
  Branch L1 (fog150) sets the pressure.
  Nothing needs throttling.
