// Reconciles the papers of cargo that has changed trains.
