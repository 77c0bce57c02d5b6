# A pier's footing, with a pointed nose upstream and a shaft for a drain.
outline 0,0 6000,0 8000,2000 6000,4000 0,4000
hole 1000,1500 2000,1500 2000,2500 1000,2500

load dead 3600,2000
load wind 4300,1850

# The river undercuts one side of the nose.
washout scour 5000,0 9000,0 9000,4000
