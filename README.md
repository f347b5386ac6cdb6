# Two Gantries, One Table

Schedules pauses for two machine heads that follow fixed paths over one table.
