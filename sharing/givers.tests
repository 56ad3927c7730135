test "a rank is unpacked as it was packed, even at its limits" {
  rank = Rank {
    is_protected: each(false, true),
    gain: each(0, 1, max_total),
    pages: each(1, 2, 1024),
  }

  expect unpack(pack(rank)) == rank and unpack(pack(none)) is none
}

test "streams give by protection, then by gain, and then by pages" {
  in_order = [
    Rank { is_protected: false, gain: 0, pages: 1024 },
    Rank { is_protected: false, gain: 0, pages: 1 },
    Rank { is_protected: false, gain: 1, pages: 1024 },
    Rank { is_protected: false, gain: max_total, pages: 1 },
    Rank { is_protected: true, gain: 0, pages: 1024 },
    Rank { is_protected: true, gain: max_total, pages: 1 },
  ]

  // Each new stream comes before all of the others.
  var givers = Givers.new(6)
  expect givers.first_rank() is none
  for stream, rank in reverse in_order {
    givers.set(stream, rank)
    expect givers.first_for(stream) == if stream < 5 { stream + 1 } else { none }
    expect givers.first_rank() == rank
  }
}
