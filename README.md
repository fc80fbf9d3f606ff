# Kimono Sewing Progress

An HTTP service on Postgres for a sewing school. It pools the marks on whole garments into evidence for separate skills.
