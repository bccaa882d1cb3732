# slip

Chooses which spacecraft activities have to wait for which, so that a timeline can slip.
