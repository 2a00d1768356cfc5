// Critical steps that a trainee takes on by beginning an optional job.
