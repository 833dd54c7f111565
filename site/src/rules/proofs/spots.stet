// The lemma behind the claims that a `Search` misses no spot.
part of spots

proof fn lane_slides_along(
  at_origin: Item,
  spot: Item,
  board: Board,
  standing_room: StandingRoom,
  length: BoardLength,
) {
  require at_origin == Item { ..spot, x: 0, y: 0 }

  spec lane = Lane(at_origin, board, standing_room)
  claim every block: Block {
    Lane(spot, board, standing_room).is_blocked_by(block, length)
      == (would_hit(lane.path(length), spot.place(), block)
        or would_hit(lane.standing_room, spot.place(), block))
  }
}
