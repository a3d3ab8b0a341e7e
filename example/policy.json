{"grace_minutes": 15, "percent_per_day": 10, "cap_percent": 25, "cutoff_days": 7}
