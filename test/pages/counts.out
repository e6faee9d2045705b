LAYOUT
  [2 of 300x2.5] siamese wye(2 of 150x1.75 fog150)

EQUIPMENT
   6 x  1.75 in hose (50 ft section)
  12 x  2.5 in hose (50 ft section)
   1 x  wye splitter (2 outlets)
   1 x  siamese appliance (2 inlets)
   2 x  fog150 nozzle (150 gpm at 100 psi)

STEP 1. Add up the nozzles beyond each line
  L1    pump to wye      150 + 150 = 300 gpm
        legs to siamese  150 + 150 = 300 gpm
  L1.1  wye to fog150    150 gpm
  L1.2  wye to fog150    150 gpm

STEP 2. Find the pressure lost in each line
  Friction loss = coefficient x (length / 100 ft) x (flow / 100 gpm)^2
  Friction and height are rounded to the nearest 0.1 psi.
  Legs share their line's flow, in portions of 0.1 gpm, to even out their losses.

  L1    leg 1: 300 ft of 2.5 in hose  2 x (300/100) x (150/100)^2 = 13.5
        leg 2: 300 ft of 2.5 in hose  2 x (300/100) x (150/100)^2 = 13.5
        legs                          greatest of 13.5, 13.5              13.5 psi
        siamese                       300 isn't over 350 gpm               0.0 psi
        wye                           300 isn't over 350 gpm               0.0 psi
        total                                                             13.5 psi
  L1.1  150 ft of 1.75 in hose        15.5 x (150/100) x (150/100)^2      52.3 psi
  L1.2  150 ft of 1.75 in hose        15.5 x (150/100) x (150/100)^2      52.3 psi

STEP 3. Add up each branch, from the pump to its nozzle
  Branch  Nozzle  Nozzle + line losses     Demand   Excess
  L1.1    fog150  100.0 + 13.5 + 52.3   165.8 psi  0.0 psi
  L1.2    fog150  100.0 + 13.5 + 52.3   165.8 psi  0.0 psi

ANSWER
  Pump pressure: 165.8 psi at 300 gpm
  Branch L1.1 (fog150) sets the pressure.
  Branch L1.2 (fog150) sets the pressure.
  Nothing needs throttling.
