LAYOUT
  100x2.5 up 10 600x2.5 standpipe 100x2.5 down 150 tip1-1/8

EQUIPMENT
  16 x  2.5 in hose (50 ft section)
   1 x  standpipe appliance (2 inlets)
   1 x  tip1-1/8 nozzle (265 gpm at 50 psi)

STEP 1. Add up the nozzles beyond each line
  L1  pump to tip1-1/8  265 gpm

STEP 2. Find the pressure lost in each line
  Friction loss = coefficient x (length / 100 ft) x (flow / 100 gpm)^2
  Friction and height are rounded to the nearest 0.1 psi.

  L1  100 ft of 2.5 in hose  2 x (100/100) x (265/100)^2   14.0 psi
      up 10 ft               0.5 x 10                       5.0 psi
      600 ft of 2.5 in hose  2 x (600/100) x (265/100)^2   84.3 psi
      standpipe              from the tables               25.0 psi
      100 ft of 2.5 in hose  2 x (100/100) x (265/100)^2   14.0 psi
      down 150 ft            0.5 x -150                   -75.0 psi
      total                                                67.3 psi

STEP 3. Add up each branch, from the pump to its nozzle
  Branch  Nozzle    Nozzle + line losses     Demand   Excess
  L1      tip1-1/8  50.0 + 67.3           117.3 psi  0.0 psi

ANSWER
  Pump pressure: 117.3 psi at 265 gpm
  Branch L1 (tip1-1/8) sets the pressure.
  Nothing needs throttling.
