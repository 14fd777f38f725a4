// These programs are a user's, and build only in the project that test/own_bus.py makes for them.
// This file keeps them out of the package's own project.
stet 55
