# Sample tables in US units, for classroom use. Replace the figures with your academy's own.

units length ft diameter in flow gpm pressure psi

# Friction loss = coefficient x (length / 100) x (flow / 100)^2
friction length 100 flow 100

# The pressure that it takes to lift water by one unit of length.
height 0.5

# Each friction loss and height change is rounded to a multiple of this.
round 0.1

# Legs that are laid side by side share their line's flow in portions of this size.
share 0.1

hose 1.5   coefficient 24    section 50
hose 1.75  coefficient 15.5  section 50
hose 2.5   coefficient 2     section 50
hose 3     coefficient 0.8   section 50
hose 4     coefficient 0.2   section 100
hose 5     coefficient 0.08  section 100

# With "above", the loss counts only when more than that flow passes through.
splitter wye       outlets 2  loss 10  above 350
splitter thief     outlets 3  loss 10  above 350
splitter manifold  outlets 4  loss 10

# Each leg takes one of an appliance's inlets. "above" works as it does for a splitter.
appliance siamese     inlets 2  loss 10  above 350
appliance standpipe   inlets 2  loss 25
appliance ladderpipe  inlets 1  loss 25

nozzle fog125    flow 125  pressure 100
nozzle fog150    flow 150  pressure 100
nozzle fog250    flow 250  pressure 100
nozzle tip7/8    flow 160  pressure 50
nozzle tip15/16  flow 185  pressure 50
nozzle tip1-1/8  flow 265  pressure 50

# A master stream.
nozzle tip1-1/2  flow 600  pressure 80
