# Who Pays for This Repair

An HTTP service on Postgres that divides a repair order among a car's plans and its owner.
