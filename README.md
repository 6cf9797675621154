# Will the Sofa Fit

An HTTP service for a moving company, which finds a way for each piece of furniture out of one home
and into the next. It's written in Stet, and keeps its data in Postgres.
