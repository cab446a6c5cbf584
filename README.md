# Labeled Metrics Store

An HTTP service that stores labeled measurements and answers grouped range queries.
