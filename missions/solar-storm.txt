# Two days aboard Petrel, an invented satellite, during a solar storm.
area science 12
area health 4

observe coastline   science 7
observe battery-1   health  2
observe cloud-tops  science 2
observe sea-ice     science 2
contact polar       7

observe flare       science 5 protected
observe battery-2   health  2
contact desert      8 lose 1    # The link fades as the satellite rises.

observe aurora      science 6 protected
observe wildfire    science 3
contact polar       8 missed    # The dish is stowed for high winds.

observe wheel-fault health  3 protected
contact island      9 lose 4-5

observe dust-storm  science 4
observe battery-3   health  2
contact desert      8
