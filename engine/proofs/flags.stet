part of flags
