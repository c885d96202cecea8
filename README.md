# leadercheck

Runs consensus nodes as processes, and relays their messages with drops and partitions. It checks that each term has at most one leader, and that committed entries never diverge.
