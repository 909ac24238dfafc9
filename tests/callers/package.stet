stet 55

// The scripts in test/ copy these callers into new projects, and lengthen `import setuphold` to
// `import chip/setuphold`. This file keeps stet from taking them for the package's own modules.
