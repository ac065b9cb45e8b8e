# A blank line ends a batch.
add fillers north
add fillers south
fillers[north].running = true
fillers[north].rate = 300
fillers[north].temp = 61.5
fillers[south].temp = 22

# Too small a change to show.
tank = 79.99

fillers[north].temp = 72.4
show_details = true

# The hidden details cost nothing while the temperature changes...
show_details = false
fillers[north].temp = 66

# ...and are current when they come back.
show_details = true
remove fillers south
