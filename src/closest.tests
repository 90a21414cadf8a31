// The version that a payment of 100 followed, if those at `shared` have a shared post.
fn followed(dues: [Amount], shared: [Int]) -> Int {
  latest_closest(100, List.filled_by(dues.size, at => VersionDue {
    due: dues[at],
    has_shared_post: shared.has(at),
  }))
}

test followed {
  [100, 300, 100, 250], []    => 2
  [100, 0, 250], []           => 0
  [0, 120, 300], []           => 1
  [90, 110, 300], []          => 1
  [100, 100, 100, 250], [2]   => 1
  [90, 110, 300], [1]         => 0
  [99, 100, 100, 250], [1, 2] => 2
}
