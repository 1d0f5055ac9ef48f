# Step History Uploader

A command that uploads overlapping step records from several wearables as one clean timeline.
