# Sample tables in metric units, for classroom use. Replace the figures with your academy's own.
# us.txt explains each kind of line.

units length m diameter mm flow L/min pressure kPa
friction length 100 flow 100
height 10
round 1
share 1

hose 38   coefficient 38     section 15
hose 45   coefficient 24.6   section 15
hose 65   coefficient 3.17   section 15
hose 100  coefficient 0.305  section 30

splitter wye    outlets 2  loss 70  above 1400
splitter thief  outlets 3  loss 70  above 1400

appliance siamese     inlets 2  loss 70   above 1400
appliance standpipe   inlets 2  loss 175
appliance ladderpipe  inlets 1  loss 175

nozzle fog360  flow 360  pressure 700
nozzle fog475  flow 475  pressure 700
nozzle tip22   flow 600  pressure 350

# A master stream.
nozzle tip38   flow 2250  pressure 550
