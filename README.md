# Browser Support for Components

An HTTP service on Postgres that compares the features that interface components need with what browser versions provide, and chooses the fallbacks that an audience requires.
