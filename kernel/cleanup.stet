// The cleanup that the game does in small steps, and the calls that say how far it has got.
//
// There are three kinds of work: removing revoked handles (revocation.stet), removing spent ones
// (closing.stet), and reclaiming destroyed objects, with any messages that they held.
part of core

// An object exists until its last handle has been closed, or removed by a cleanup step.
pub fn Kernel.exists(self, object: ObjectId) -> Bool {
  claim result == any id: Id<Node<Access>> {
    @core.tree.access_at(id) is some(access) and @core.objects.id_at(access.object) == object
  }

  claim result == (@core.objects.stage(object) == :alive)

  proof counted_if_there(@core.tree, slot_of(object))

  @core.objects.exists(object)
}

// Whether all of a revocation's handles have been removed.
pub fn Kernel.has_finished(self, revocation: Revocation) -> Bool {
  claim if result { @core.tree.has_nothing_left_of(revocation) }

  @core.tree.has_finished(revocation)
}

// Whether there's no cleanup left to do.
pub fn Kernel.is_idle(self) -> Bool {
  claim if result { @core.tree.is_tidy() }
  claim if result {
    every object: ObjectId { @core.objects.stage(object) != :destroyed }
  }

  @core.tree.is_idle() and @core.objects.is_idle()
}

// Takes one step of cleanup. Each destroyed object is returned by exactly one step. Anything may be
// done between two steps.
pub fn Kernel.step(edit self) -> Destroyed? {
  claim never allocates
  claim never frees
  claim terminates
  claim @core.objects.has_reported(old @core.objects, result)
  claim @core.only_discards_mail(old @core)
  claim @core.ledger.only_charges(old @core.ledger, none)

  // It always gets on with the cleanup, and never does more than a little of it.
  claim (old self).is_idle() or @core.is_ahead_of(old @core)
  claim Tree.remove_node.calls.size <= 3
  claim Mail.discard_piece.calls.size <= 1
    and Mail.pop.calls.size == 0
    and Objects.reclaim_one.calls.size <= 1

  // Each kind of work gets a turn, so that no kind can hold up another. Each removes at most one
  // node, and the only loops below here are those of Spans.remove, which have constant limits.
  @core.advance_revocation()
  @core.remove_spent()
  @core.advance_reclaiming()
}

fn Core.advance_revocation(edit self) {
  claim @ledger.only_charges(old @ledger, none)
  claim Tree.remove_node.calls.size <= 1
  claim @is_ahead_of(old self) or (not (old @tree).is_revoking() and identical(self, old self))
  claim @tree.same_standings(old @tree, none) and @objects.same_bodies(old @objects, none)

  if @tree.advance_revocation() is some(removed) { release(edit @objects, edit @ledger, removed) }
  proof count_after_change(old @tree, @tree, (old @tree).next_to_revoke() else 0)
}

fn Core.remove_spent(edit self) {
  claim @ledger.only_charges(old @ledger, none)
  claim Tree.remove_node.calls.size <= 1
  claim if (old @tree).has_spent() { @is_ahead_of(old self) } else { identical(self, old self) }
  claim @tree.same_standings(old @tree, none) and identical(@objects, old @objects)

  if @tree.remove_spent() is some(removed) { release(edit @objects, edit @ledger, removed) }
  proof count_is_unchanged(old @tree, @tree)
}

fn Core.advance_reclaiming(edit self) -> Destroyed? {
  claim @ledger.only_charges(old @ledger, none)
  claim Tree.remove_node.calls.size <= 1
  claim Mail.discard_piece.calls.size <= 1 and Mail.pop.calls.size == 0
  claim Objects.reclaim_one.calls.size <= 1
  claim if (old @objects).is_idle() { identical(self, old self) } else { @is_ahead_of(old self) }
  claim @objects.has_reported(old @objects, result) and @only_discards_mail(old self)

  channel = @objects.channel_to_empty() else {
    Reclaimed { notice, maker } = try @objects.reclaim_one()
    @ledger.refund(maker, one_object)
    return notice
  }

  match try @mail.discard_piece(edit @objects.channel(channel)) {
    :handle(handle) => @discard(handle)
    :letter(letter) => @ledger.refund(letter.sender, Usage { mail: letter.postage() })
  }

  none
}

// Takes steps until the budget is spent or there's nothing left to do, and returns how many.
pub fn Kernel.clean_up(edit self, budget: Size, on_destroyed: fn(Destroyed)) -> Size {
  claim result == budget or (result < budget and @is_idle())
  claim @core.keeps_tables(old @core) and @core.ledger.only_charges(old @core.ledger, none)
  claim Kernel.step.calls.size == result
  claim never uses Tree.remove_node except [Kernel.step, on_destroyed]
  claim never uses Objects.reclaim_one except [Kernel.step, on_destroyed]
  claim result == 0 or @core.is_ahead_of(old @core)
  claim after Kernel.step returned some(destroyed) { report(destroyed) called }
  claim before report(destroyed, _) {
    last Kernel.step returned some(notice) and notice == destroyed
  }

  claim report.calls.size <= result

  for taken in 0..budget {
    invariant if taken == 0 { identical(@core, old @core) } else { @core.is_ahead_of(old @core) }

    if @is_idle() { return taken }
    if @step() is some(destroyed) { report(destroyed, on_destroyed) }
  }

  budget
}

// A claim can't name the calls of a callback, but it can name these.
fn report(destroyed: Destroyed, on_destroyed: fn(Destroyed)) { on_destroyed(destroyed) }
