// Adds the fewest nodes to an is-a hierarchy so that every pair has one nearest common ancestor and
// one nearest common descendant. That's its Dedekind-MacNeille completion.

pub module
