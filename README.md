# Legal Fee Request Tables

An HTTP service on Postgres that turns a law firm's time entries into the tables for a fee request.
