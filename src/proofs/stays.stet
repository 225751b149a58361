// Terms and lemmas which show that one pass over the queue leaves no stay open.
part of stays

pub spec fn is_queue_of(review: Review, queue: [Question]) -> Bool {
  questions.is_complete(review, queue) and every question in queue { is_fair(review, question) }
}

// Whether the link is within one journey, ruled out or unknown.
spec fn is_settled(review: Review, link: Link) -> Bool {
  opaque
  link.is_within(review.sightings.size)
    and (review.is_joined(link.a, link.b)
      or not review.could_join(link)
      or is_marked(review, link, :unknown))
}

// Whether every link between two journeys with these labels is settled.
spec fn are_settled(review: Review, ends: Set<(Int, Int)>) -> Bool {
  opaque
  every link: Link {
    if link.is_within(review.sightings.size) and ends.has(journey_labels(review, link)) {
      is_settled(review, link)
    }
  }
}

pub spec fn are_all_settled(review: Review, queue: [Question]) -> Bool {
  opaque
  every question in queue {
    if stayed_put(review, question.link) { is_settled(review, question.link) }
  }
}

spec fn keeps_settled(now: Review, was: Review) -> Bool {
  every link: Link {
    if is_settled(was, link) { is_settled(now, link) }
  }
}

proof fn answers_open_no_link(now: Review, was: Review, link: Link) {
  require now.extends(was), link.is_within(now.sightings.size), now.could_join(link)
  claim was.could_join(link)

  (kept, merged) = (now.journey_of[link.a], now.journey_of[link.b])
  birds = now.journey_of.map(label => if label == merged { kept } else { label })
  moments.merger_has_moments(birds, kept, merged, now.journey_of, now.sightings, now.settings)
  (a, b) = (was.journey_of[link.a], was.journey_of[link.b])
  moments.parts_keep_moments(a, b, was.journey_of, kept, birds, was.sightings, was.settings)
}

proof fn links_stay_settled(now: Review, was: Review) {
  require now.extends(was)
  claim keeps_settled(now, was)

  prove every link: Link {
    if is_settled(was, link) { is_settled(now, link) }
  } by {
    if now.could_join(link) { answers_open_no_link(now, was, link) }
  }
}

proof fn parallel_links_settle_together(review: Review, link: Link, other: Link) {
  require link.is_within(review.sightings.size), other.is_within(review.sightings.size)
  claim if review.is_parallel(link, other) { is_settled(review, link) == is_settled(review, other) }

  review.parallel_links_agree(link, other)
}

proof fn link_settles_labels(
  review: Review,
  link: Link,
  ends: Set<(Int, Int)>,
  earlier: Set<(Int, Int)>,
) {
  require link.is_within(review.sightings.size),
    is_settled(review, link),
    are_settled(review, earlier)
  require every pair in ends { earlier.has(pair) or pair == journey_labels(review, link) }
  claim are_settled(review, ends)

  prove every other: Link {
    if other.is_within(review.sightings.size) and review.is_parallel(link, other) {
      is_settled(review, other)
    }
  } by {
    parallel_links_settle_together(review, link, other)
  }
}

spec fn is_merged_by(now: Review, was: Review, link: Link) -> Bool {
  link.is_within(was.sightings.size)
    and moments.is_merger(
      now.journey_of,
      was.journey_of[link.a],
      was.journey_of[link.b],
      was.journey_of,
    )
}

// A label that outlives a join still has all the reports that it had.
proof fn labels_stay_settled(now: Review, was: Review, joined: Link, ends: Set<(Int, Int)>) {
  require is_merged_by(now, was, joined), keeps_settled(now, was), are_settled(was, ends)
  claim are_settled(now, ends)

  prove every link: Link {
    if link.is_within(now.sightings.size) and ends.has(journey_labels(now, link)) {
      is_settled(now, link)
    }
  } by {
    unmoved = Link {
      a: if was.is_joined(link.a, joined.b) { joined.a } else { link.a },
      b: if was.is_joined(link.b, joined.b) { joined.a } else { link.b },
    }

    prove is_settled(was, unmoved)
  }
}

proof fn question_matches_link(review: Review, question: Question) {
  require is_fair(review, question)
  claim question.link.is_within(review.sightings.size)
  claim is_stay(review, question) == stayed_put(review, question.link)
  claim question.is_unknown == is_settled(review, question.link)
}

proof fn settling_closes_stays(now: Review, was: Review, queue: [Question]) {
  require now.extends(was), is_queue_of(was, queue)
  require every question in queue {
    if stayed_put(was, question.link) { is_settled(now, question.link) }
  }

  claim are_all_settled(now, queue)
  claim if identical(now, was) { not has_open_stay(was, queue) }
}

// The closest pair of two journeys was also the closest of the smaller ones that it was in.
proof fn closest_stays_closest(now: Review, was: Review, question: Question, earlier: Question) {
  require now.extends(was), is_fair(now, question), is_fair(was, earlier)
  claim if was.is_parallel(question.link, earlier.link) { question.link == earlier.link }
}

proof fn was_asked_about(now: Review, was: Review, question: Question, queue: [Question]) {
  require now.extends(was), is_fair(now, question), is_queue_of(was, queue)
  claim any earlier in queue { earlier.link == question.link }

  answers_open_no_link(now, was, question.link)
  prove every earlier in queue {
    if was.is_parallel(question.link, earlier.link) { question.link == earlier.link }
  } by {
    closest_stays_closest(now, was, question, earlier)
  }
}

pub proof fn none_is_asked_about(now: Review, queue: [Question], was: Review, earlier: [Question]) {
  require now.extends(was), is_queue_of(now, queue), is_queue_of(was, earlier)
  require are_all_settled(now, earlier)
  claim not has_open_stay(now, queue)

  prove every question in queue {
    if stayed_put(now, question.link) { question.is_unknown }
  } by {
    was_asked_about(now, was, question, earlier)
    question_matches_link(now, question)
  }
}
