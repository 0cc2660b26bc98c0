.close-up { width: 54rem; max-width: 94vw; --plan-height: min(50vh, 60vw) }
