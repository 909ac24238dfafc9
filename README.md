# setuphold

A Stet package that computes a flip-flop's setup-hold window from tables indexed by data slew and clock slew.
