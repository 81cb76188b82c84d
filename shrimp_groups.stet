// Finds the size groups in a sample of shrimp weights, and estimates the harvest in each grade.
