# directions

A Stet package that turns a route and its surrounding junctions into short written directions.
