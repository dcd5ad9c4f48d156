# hierarchy
A Stet package that adds the fewest nodes to an is-a hierarchy so that every pair has one nearest
common ancestor and one nearest common descendant.
