# Merchandise on the Road

An HTTP service on Postgres that settles each night's band merchandise from its counts, and says
what to reprint and where along the tour to ship it.
