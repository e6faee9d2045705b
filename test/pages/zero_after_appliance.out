LAYOUT
  100x3 up 10 standpipe 300x3 down 210.8 fog150

EQUIPMENT
  8 x  3 in hose (50 ft section)
  1 x  standpipe appliance (2 inlets)
  1 x  fog150 nozzle (150 gpm at 100 psi)

STEP 1. Add up the nozzles beyond each line
  L1  pump to fog150  150 gpm

STEP 2. Find the pressure lost in each line
  Friction loss = coefficient x (length / 100 ft) x (flow / 100 gpm)^2
  Friction and height are rounded to the nearest 0.1 psi.

  L1  100 ft of 3 in hose  0.8 x (100/100) x (150/100)^2     1.8 psi
      up 10 ft             0.5 x 10                          5.0 psi
      standpipe            from the tables                  25.0 psi
      300 ft of 3 in hose  0.8 x (300/100) x (150/100)^2     5.4 psi
      down 210.8 ft        0.5 x -210.8                   -105.4 psi
      total                                                -68.2 psi

STEP 3. Add up each branch, from the pump to its nozzle
  Branch  Nozzle  Nozzle + line losses    Demand   Excess
  L1      fog150  100.0 - 68.2          31.8 psi  0.0 psi

ANSWER
  Pump pressure: 31.8 psi at 150 gpm
  Branch L1 (fog150) sets the pressure.
  Nothing needs throttling.
