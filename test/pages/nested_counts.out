LAYOUT
  2 of 200x3 wye(2 of 100x1.75 up 20 fog125), [2 of 300x2.5, 300x3] triamese tip1-1/2

EQUIPMENT
   8 x  1.75 in hose (50 ft section)
  12 x  2.5 in hose (50 ft section)
  14 x  3 in hose (50 ft section)
   2 x  wye splitter (2 outlets)
   1 x  triamese appliance (3 inlets)
   4 x  fog125 nozzle (125 gpm at 100 psi)
   1 x  tip1-1/2 nozzle (600 gpm at 80 psi)

STEP 1. Add up the nozzles beyond each line
  L1    pump to wye       125 + 125 = 250 gpm
  L1.1  wye to fog125     125 gpm
  L1.2  wye to fog125     125 gpm
  L2    pump to wye       125 + 125 = 250 gpm
  L2.1  wye to fog125     125 gpm
  L2.2  wye to fog125     125 gpm
  L3    pump to tip1-1/2  600 gpm
        legs to triamese  167.6 + 167.5 + 264.9 = 600 gpm
  Pump  all lines         250 + 250 + 600 = 1100 gpm

STEP 2. Find the pressure lost in each line
  Friction loss = coefficient x (length / 100 ft) x (flow / 100 gpm)^2
  Friction and height are rounded to the nearest 0.1 psi.
  Legs share their line's flow, in portions of 0.1 gpm, to even out their losses.

  L1    200 ft of 3 in hose           0.8 x (200/100) x (250/100)^2           10.0 psi
        wye                           250 isn't over 350 gpm                   0.0 psi
        total                                                                 10.0 psi
  L1.1  100 ft of 1.75 in hose        15.5 x (100/100) x (125/100)^2          24.2 psi
        up 20 ft                      0.5 x 20                                10.0 psi
        total                                                                 34.2 psi
  L1.2  100 ft of 1.75 in hose        15.5 x (100/100) x (125/100)^2          24.2 psi
        up 20 ft                      0.5 x 20                                10.0 psi
        total                                                                 34.2 psi
  L2    200 ft of 3 in hose           0.8 x (200/100) x (250/100)^2           10.0 psi
        wye                           250 isn't over 350 gpm                   0.0 psi
        total                                                                 10.0 psi
  L2.1  100 ft of 1.75 in hose        15.5 x (100/100) x (125/100)^2          24.2 psi
        up 20 ft                      0.5 x 20                                10.0 psi
        total                                                                 34.2 psi
  L2.2  100 ft of 1.75 in hose        15.5 x (100/100) x (125/100)^2          24.2 psi
        up 20 ft                      0.5 x 20                                10.0 psi
        total                                                                 34.2 psi
  L3    leg 1: 300 ft of 2.5 in hose  2 x (300/100) x (167.6/100)^2 = 16.9
        leg 2: 300 ft of 2.5 in hose  2 x (300/100) x (167.5/100)^2 = 16.8
        leg 3: 300 ft of 3 in hose    0.8 x (300/100) x (264.9/100)^2 = 16.8
        legs                          greatest of 16.9, 16.8, 16.8            16.9 psi
        triamese                      600 is over 350 gpm                     10.0 psi
        total                                                                 26.9 psi

STEP 3. Add up each branch, from the pump to its nozzle
  Branch  Nozzle    Nozzle + line losses     Demand    Excess
  L1.1    fog125    100.0 + 10.0 + 34.2   144.2 psi   0.0 psi
  L1.2    fog125    100.0 + 10.0 + 34.2   144.2 psi   0.0 psi
  L2.1    fog125    100.0 + 10.0 + 34.2   144.2 psi   0.0 psi
  L2.2    fog125    100.0 + 10.0 + 34.2   144.2 psi   0.0 psi
  L3      tip1-1/2  80.0 + 26.9           106.9 psi  37.3 psi

ANSWER
  Pump pressure: 144.2 psi at 1100 gpm
  Branch L1.1 (fog125) sets the pressure.
  Branch L1.2 (fog125) sets the pressure.
  Branch L2.1 (fog125) sets the pressure.
  Branch L2.2 (fog125) sets the pressure.
  Throttle each leg of L3 at the pump by 37.3 psi, down to 106.9 psi.
