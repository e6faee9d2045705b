LAYOUT
  [2 of 600x2.5] siamese down 200 tip1-1/2

EQUIPMENT
  24 x  2.5 in hose (50 ft section)
   1 x  siamese appliance (2 inlets)
   1 x  tip1-1/2 nozzle (600 gpm at 80 psi)

STEP 1. Add up the nozzles beyond each line
  L1  pump to tip1-1/2  600 gpm
      legs to siamese   300 + 300 = 600 gpm

STEP 2. Find the pressure lost in each line
  Friction loss = coefficient x (length / 100 ft) x (flow / 100 gpm)^2
  Friction and height are rounded to the nearest 0.1 psi.
  Legs share their line's flow, in portions of 0.1 gpm, to even out their losses.

  L1  leg 1: 600 ft of 2.5 in hose  2 x (600/100) x (300/100)^2 = 108.0
      leg 2: 600 ft of 2.5 in hose  2 x (600/100) x (300/100)^2 = 108.0
      legs                          greatest of 108.0, 108.0              108.0 psi
      siamese                       600 is over 350 gpm                    10.0 psi
      down 200 ft                   0.5 x -200                           -100.0 psi
      total                                                                18.0 psi

STEP 3. Add up each branch, from the pump to its nozzle
  Branch  Nozzle    Nozzle + line losses    Demand   Excess
  L1      tip1-1/2  80.0 + 18.0           98.0 psi  0.0 psi

ANSWER
  Pump pressure: 98.0 psi at 600 gpm
  Branch L1 (tip1-1/2) sets the pressure.
  Nothing needs throttling.
