# mri

A Stet package that simulates many tissues through an MRI pulse sequence, and finds the timings that best tell two of them apart.
