# Two busy machines, and then an urgent job.
machine north cpu=8 memory=32
machine south cpu=8 memory=16

job search   cpu=6 memory=8  priority=50 shutdown=10s
job reports  cpu=4 memory=16 priority=10 shutdown=30s
job thumbs   cpu=2 memory=10 priority=5  shutdown=2s
job backup   cpu=2 memory=4  priority=1  shutdown=5s
job mailer   cpu=2 memory=4  priority=20 runs=20s

job payments cpu=7 memory=20 priority=90 at=10s runs=1m
job crawler  cpu=4 memory=8  priority=2  at=13s
