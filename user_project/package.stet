stet 55

// This file makes stet skip the folder. Its programs import local/rectpack, so they only build in
// the project that project.sh makes.
