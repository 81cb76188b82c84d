# A made-up pond with 30% small runts, sampled with two nets. All weights are in grams.
population 120000
scale_step 0.1
grade_limits 10 15 20

# The runts slip through the cast net.
catch
net 6 0
net 12 0.9
weights 15.4 14.4 12.6 16.5 15.8 12.4 20.7 16.9 18.1 17.1
weights 16.7 15.1 18.7 20.1 17.1 17.0 15.9 11.2 18.9 16.4
weights 14.1 17.9 11.8 12.1 22.3 15.6 15.8 12.5 16.8 15.0
weights 18.1 13.0 18.9 16.7 17.7 17.3 17.1 17.9 18.0 20.3

# The fine tray takes them, but most big shrimp jump out.
catch
net 7 0.8
net 14 0.2
weights 4.1 11.4 3.4 5.6 17.3 4.5 16.5 10.8 4.3 11.9
weights 4.8 5.5 4.3 4.9 4.4 15.9 6.0 16.9 4.8 5.0
weights 12.6 15.7 4.5 4.4 15.8 4.0 5.1 4.7 2.6 13.0
weights 15.0 5.6 20.0 14.8 4.2 12.1 3.1 4.1 15.8 16.0
