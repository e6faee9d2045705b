LAYOUT
  400x1.75 down 120 tip7/8

EQUIPMENT
  8 x  1.75 in hose (50 ft section)
  1 x  tip7/8 nozzle (160 gpm at 50 psi)

STEP 1. Add up the nozzles beyond each line
  L1  pump to tip7/8  160 gpm

STEP 2. Find the pressure lost in each line
  Friction loss = coefficient x (length / 100 ft) x (flow / 100 gpm)^2
  Friction and height are rounded to the nearest 0.1 psi.

  L1  400 ft of 1.75 in hose  15.5 x (400/100) x (160/100)^2  158.7 psi
      down 120 ft             0.5 x -120                      -60.0 psi
      total                                                    98.7 psi

STEP 3. Add up each branch, from the pump to its nozzle
  Branch  Nozzle  Nozzle + line losses     Demand   Excess
  L1      tip7/8  50.0 + 98.7           148.7 psi  0.0 psi

ANSWER
  Pump pressure: 148.7 psi at 160 gpm
  Branch L1 (tip7/8) sets the pressure.
  Nothing needs throttling.
