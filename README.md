# Courier Offers and Earnings

An HTTP service on Postgres that compares the trips couriers accepted with what really happened, and settles them line by line.
