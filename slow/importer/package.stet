stet 55

// This file keeps main.stet out of the package, since only an importer can build it.
