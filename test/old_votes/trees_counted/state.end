
343387728 2821 6 4 2639


