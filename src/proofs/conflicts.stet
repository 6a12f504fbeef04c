part of conflicts

// So it makes no difference to a caller which of two examples that agree is played.
pub proof fn replies_mean_the_same(a: Exchange, b: Exchange) {
  claim if agree(a, b) {
    every at in 0..a.reply.size { marks_of(a.reply[at].pieces) == marks_of(b.reply[at].pieces) }
  }
}

proof fn effects_match_if_agreed(a: Exchange, b: Exchange) {
  claim (effect(a) == effect(b)) == agree(a, b)
}
