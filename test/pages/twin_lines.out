LAYOUT
  [150x3, 150x2.5] standpipe up 100 wye(150x1.75 fog150, 100x1.75 tip7/8)

EQUIPMENT
  5 x  1.75 in hose (50 ft section)
  3 x  2.5 in hose (50 ft section)
  3 x  3 in hose (50 ft section)
  1 x  wye splitter (2 outlets)
  1 x  standpipe appliance (2 inlets)
  1 x  fog150 nozzle (150 gpm at 100 psi)
  1 x  tip7/8 nozzle (160 gpm at 50 psi)

STEP 1. Add up the nozzles beyond each line
  L1    pump to wye        150 + 160 = 310 gpm
        legs to standpipe  189.9 + 120.1 = 310 gpm
  L1.1  wye to fog150      150 gpm
  L1.2  wye to tip7/8      160 gpm

STEP 2. Find the pressure lost in each line
  Friction loss = coefficient x (length / 100 ft) x (flow / 100 gpm)^2
  Friction and height are rounded to the nearest 0.1 psi.
  Legs share their line's flow, in portions of 0.1 gpm, to even out their losses.

  L1    leg 1: 150 ft of 3 in hose    0.8 x (150/100) x (189.9/100)^2 = 4.3
        leg 2: 150 ft of 2.5 in hose  2 x (150/100) x (120.1/100)^2 = 4.3
        legs                          greatest of 4.3, 4.3                    4.3 psi
        standpipe                     from the tables                        25.0 psi
        up 100 ft                     0.5 x 100                              50.0 psi
        wye                           310 isn't over 350 gpm                  0.0 psi
        total                                                                79.3 psi
  L1.1  150 ft of 1.75 in hose        15.5 x (150/100) x (150/100)^2         52.3 psi
  L1.2  100 ft of 1.75 in hose        15.5 x (100/100) x (160/100)^2         39.7 psi

STEP 3. Add up each branch, from the pump to its nozzle
  Branch  Nozzle  Nozzle + line losses     Demand    Excess
  L1.1    fog150  100.0 + 79.3 + 52.3   231.6 psi   0.0 psi
  L1.2    tip7/8  50.0 + 79.3 + 39.7    169.0 psi  62.6 psi

ANSWER
  Pump pressure: 231.6 psi at 310 gpm
  Branch L1.1 (fog150) sets the pressure.
  Throttle L1.2 at the wye by 62.6 psi, down to 89.7 psi.
