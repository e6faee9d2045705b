LAYOUT
  200x4 thief([200x2.5, 100x3 100x2.5] siamese tip1-1/8, 200x1.75 fog150)

EQUIPMENT
  4 x  1.75 in hose (50 ft section)
  6 x  2.5 in hose (50 ft section)
  2 x  3 in hose (50 ft section)
  2 x  4 in hose (100 ft section)
  1 x  thief splitter (3 outlets)
  1 x  siamese appliance (2 inlets)
  1 x  fog150 nozzle (150 gpm at 100 psi)
  1 x  tip1-1/8 nozzle (265 gpm at 50 psi)

STEP 1. Add up the nozzles beyond each line
  L1    pump to thief      265 + 150 = 415 gpm
  L1.1  thief to tip1-1/8  265 gpm
        legs to siamese    120 + 145 = 265 gpm
  L1.2  thief to fog150    150 gpm

STEP 2. Find the pressure lost in each line
  Friction loss = coefficient x (length / 100 ft) x (flow / 100 gpm)^2
  Friction and height are rounded to the nearest 0.1 psi.
  Legs share their line's flow, in portions of 10 gpm, to even out their losses.

  L1    200 ft of 4 in hose           0.2 x (200/100) x (415/100)^2         6.9 psi
        thief                         415 is over 350 gpm                  10.0 psi
        total                                                              16.9 psi
  L1.1  leg 1: 200 ft of 2.5 in hose  2 x (200/100) x (120/100)^2 = 5.8
        leg 2: 100 ft of 3 in hose    0.8 x (100/100) x (145/100)^2 = 1.7
        leg 2: 100 ft of 2.5 in hose  2 x (100/100) x (145/100)^2 = 4.2
        legs                          greatest of 5.8, 1.7 + 4.2            5.9 psi
        siamese                       265 isn't over 350 gpm                0.0 psi
        total                                                               5.9 psi
  L1.2  200 ft of 1.75 in hose        15.5 x (200/100) x (150/100)^2       69.8 psi

STEP 3. Add up each branch, from the pump to its nozzle
  Branch  Nozzle    Nozzle + line losses     Demand     Excess
  L1.1    tip1-1/8  50.0 + 16.9 + 5.9      72.8 psi  113.9 psi
  L1.2    fog150    100.0 + 16.9 + 69.8   186.7 psi    0.0 psi

ANSWER
  Pump pressure: 186.7 psi at 415 gpm
  Branch L1.2 (fog150) sets the pressure.
  Throttle each leg of L1.1 at the thief by 113.9 psi, down to 55.9 psi.
