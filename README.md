# Tower Passes That Slide

An HTTP service that issues a field engineer a short pass for each tower of the day, and slides the
later passes when traffic or an urgent fault changes that day.
