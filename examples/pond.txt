# A made-up pond that has split into runts and fast growers. All weights are in grams.
population 120000
scale_step 0.1

# A weight, and the net's chance of catching it.
net 4 0.15
net 8 0.5
net 12 0.85
net 16 0.9

grade_limits 10 15 20

# To sell a grade of too few shrimp with the next lighter one, add a line like this one:
# smallest_lot 500

# To set aside every weight above a limit, add a line like this one:
# heaviest_believed 60

# One of these has lost its decimal point.
weights 8.6 8.3 18.2 13.4 17.9 17.7 18.8 19.6 18.6 21.3
weights 19.7 12.9 15.0 15.8 17.5 15.7 17.8 19.1 15.1 9.9
weights 17.4 16.9 19.9 6.8 8.5 8.7 9.6 15.7 7.9 17.4
weights 16.3 7.2 16.4 7.5 8.0 16.1 13.1 19.7 18.3 13.7
weights 15.4 20.2 16.2 16.6 16.3 18.4 16.3 20.0 19.7 18.0
weights 20.1 16.5 16.9 16.1 16.2 8.9 13.5 164 18.5 13.8
weights 21.1 17.4 6.7 19.3 16.3 15.3 14.1 14.9 9.1 19.1
weights 21.3 7.4 17.5 18.9 11.9 16.9 13.2 5.8 11.7 16.5
