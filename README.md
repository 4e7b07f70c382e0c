# Contest Workstation Clocks

An HTTP service that moves olympiad workstations through a contest, transfers contestants from
failed machines and works out the time each is owed.
