LAYOUT
  [2 of 300x2.5] siamese 100x4 ladderpipe up 65 tip1-1/2, [3 of 200x2.5] triamese fog250

EQUIPMENT
  24 x  2.5 in hose (50 ft section)
   1 x  4 in hose (100 ft section)
   1 x  siamese appliance (2 inlets)
   1 x  triamese appliance (3 inlets)
   1 x  ladderpipe appliance (1 inlet)
   1 x  fog250 nozzle (250 gpm at 100 psi)
   1 x  tip1-1/2 nozzle (600 gpm at 80 psi)

STEP 1. Add up the nozzles beyond each line
  L1    pump to tip1-1/2  600 gpm
        legs to siamese   300 + 300 = 600 gpm
  L2    pump to fog250    250 gpm
        legs to triamese  83.4 + 83.3 + 83.3 = 250 gpm
  Pump  all lines         600 + 250 = 850 gpm

STEP 2. Find the pressure lost in each line
  Friction loss = coefficient x (length / 100 ft) x (flow / 100 gpm)^2
  Friction and height are rounded to the nearest 0.1 psi.
  Legs share their line's flow, in portions of 0.1 gpm, to even out their losses.

  L1  leg 1: 300 ft of 2.5 in hose  2 x (300/100) x (300/100)^2 = 54.0
      leg 2: 300 ft of 2.5 in hose  2 x (300/100) x (300/100)^2 = 54.0
      legs                          greatest of 54.0, 54.0               54.0 psi
      siamese                       600 is over 350 gpm                  10.0 psi
      100 ft of 4 in hose           0.2 x (100/100) x (600/100)^2         7.2 psi
      ladderpipe                    from the tables                      25.0 psi
      up 65 ft                      0.5 x 65                             32.5 psi
      total                                                             128.7 psi
  L2  leg 1: 200 ft of 2.5 in hose  2 x (200/100) x (83.4/100)^2 = 2.8
      leg 2: 200 ft of 2.5 in hose  2 x (200/100) x (83.3/100)^2 = 2.8
      leg 3: 200 ft of 2.5 in hose  2 x (200/100) x (83.3/100)^2 = 2.8
      legs                          greatest of 2.8, 2.8, 2.8             2.8 psi
      triamese                      250 isn't over 350 gpm                0.0 psi
      total                                                               2.8 psi

STEP 3. Add up each branch, from the pump to its nozzle
  Branch  Nozzle    Nozzle + line losses     Demand     Excess
  L1      tip1-1/2  80.0 + 128.7          208.7 psi    0.0 psi
  L2      fog250    100.0 + 2.8           102.8 psi  105.9 psi

ANSWER
  Pump pressure: 208.7 psi at 850 gpm
  Branch L1 (tip1-1/2) sets the pressure.
  Throttle each leg of L2 at the pump by 105.9 psi, down to 102.8 psi.
