# A cheat is caught, and a score that nobody else has seen takes its place.
regions east west south
top 2
loss 30

score east mallory 9999
score east ann 90
score east bob 70
settle

# These two can't make the list, so they stay where they are.
score west cy 80
score west dee 60
show

# West is down when the cheat is caught, so the others make do with bob.
stop west
disqualify south mallory 9999
settle
show

# It comes back, hears the news and releases cy's score.
restart west
settle
