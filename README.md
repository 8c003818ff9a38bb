# Volunteer box processing log

An HTTP service on Postgres, in which volunteers claim boxes of donated papers and type in their
folder lists, and the archivist publishes them.
