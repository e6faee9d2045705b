LAYOUT
  [600x1.5, 100x4] siamese fog250, fog150

EQUIPMENT
  12 x  1.5 in hose (50 ft section)
   1 x  4 in hose (100 ft section)
   1 x  siamese appliance (2 inlets)
   1 x  fog150 nozzle (150 gpm at 100 psi)
   1 x  fog250 nozzle (250 gpm at 100 psi)

STEP 1. Add up the nozzles beyond each line
  L1    pump to fog250   250 gpm
        legs to siamese  0 + 250 = 250 gpm
  L2    pump to fog150   150 gpm
  Pump  all lines        250 + 150 = 400 gpm

STEP 2. Find the pressure lost in each line
  Friction loss = coefficient x (length / 100 ft) x (flow / 100 gpm)^2
  Friction and height are rounded to the nearest 0.1 psi.
  Legs share their line's flow, in portions of 100 gpm, to even out their losses.

  L1  leg 1: 600 ft of 1.5 in hose  24 x (600/100) x (0/100)^2 = 0.0
      leg 2: 100 ft of 4 in hose    0.2 x (100/100) x (250/100)^2 = 1.3
      legs                          greatest of 0.0, 1.3                 1.3 psi
      siamese                       250 isn't over 350 gpm               0.0 psi
      total                                                              1.3 psi
  L2  no hose                                                            0.0 psi

STEP 3. Add up each branch, from the pump to its nozzle
  Branch  Nozzle  Nozzle + line losses     Demand   Excess
  L1      fog250  100.0 + 1.3           101.3 psi  0.0 psi
  L2      fog150  100.0 + 0.0           100.0 psi  1.3 psi

ANSWER
  Pump pressure: 101.3 psi at 400 gpm
  Branch L1 (fog250) sets the pressure.
  Throttle L2 at the pump by 1.3 psi, down to 100.0 psi.
