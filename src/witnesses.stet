// Holds a change that may only be a banner's, in a build that has too few sound pages to tell.
