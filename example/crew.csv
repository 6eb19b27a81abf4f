crew,rank
Ana Reyes,Cook
Ben Larsen,Fitter
Chidi Okafor,Receptionist
Dina Park,Nurse
