// A small Raft node to try the checker on. It's correct, unless it's asked for a well-known bug.
import json { Json, RawJson }
import random
import /src/monitor { Node }
import /src/protocol { Commit, Init, Input, Leader, Outgoing, Output, Save }

pub type Bug =
  | forget_vote     // doesn't save its vote
  | count_twice     // counts a duplicated vote again
  | vote_for_stale  // votes for a candidate whose log is behind
  | save_late       // answers before it saves

const heartbeat_ticks = 3
const election_ticks = 10  // A node waits from one to two times this.
const max_batch = 16

data Entry is Json { term: Int, value: Text }

type Rpc = ask(Ask) | vote(Vote) | append(Append) | ack(Ack)

// `after` is the number of entries that come before these, and `after_term` is the last one's term.
data Append { term: Int, after: Size, after_term: Int, entries: List<Entry>, commit: Size }
data Ask { term: Int, log_size: Size, last_term: Int }
data Vote { term: Int }

// If it's `ok`, the logs match up to `size`. If not, that's where to try next.
data Ack { term: Int, ok: Bool, size: Size }

Rpc is Json { tag = :member("rpc") }

// What a leader knows of another node's log.
data Progress { next: Size, matched: Size = 0 }

type Role = follower | candidate(voters: List<Node>) | leader(peers: Map<Node, Progress>)

pub type Raft {
  id: Node,
  node_count: Size,
  bug: Bug?,
  rng: random.Rng,
  term: Int = 0,
  voted_for: Node? = none,
  log: List<Entry> = [],
  committed: Size = 0,
  role: Role = :follower,
  // The ticks left until a leader's next heartbeat, or until any other node stands for election.
  timer: Int = 0,
  outputs: List<Output> = [],
}

pub fn Raft.new(init: Init, bug: Bug?) -> Raft {
  var raft = Raft { id: init.node, node_count: init.node_count, bug, rng: random.new(init.seed) }
  if init.saved.get("vote") is some(vote) {
    (raft.term, raft.voted_for) = vote.decode<(Int, Node?)>()
  }

  if init.saved.get("log_size") is some(size) {
    for at in 0..size.decode<Size>() { raft.log.push(init.saved["log/{at + 1}"].decode<Entry>()) }
  }

  raft.reset_timer()
  raft
}

// Takes one input. The outputs are held until the tick that ends the round.
pub fn Raft.handle(edit self, input: Input) -> List<Output> {
  match input {
    :init(_) => {}  // That was for `Raft.new`.
    :message(incoming) => @receive(incoming.from, incoming.body.decode<Rpc>())
    :submit(submit) => if @role is :leader(_) { @lead_with(submit.entry) }
    :tick(time) => {
      @tick()
      if @bug == :save_late { @outputs.sort_by(output => output is not :send(_)) }
      return replace(edit @outputs, []) + [:done(time)]
    }
  }

  []
}

fn Raft.tick(edit self) {
  @timer -= 1
  if @timer > 0 { return }
  if @role is :leader(_) { @replicate() } else { @stand_for_election() }
}

fn Raft.reset_timer(edit self) { @timer = @rng.between(election_ticks, 2 * election_ticks) }

fn Raft.peers(self) -> List<Node> {
  List.filled_by(@node_count, node => Size(node)).filter(node => node != @id)
}

fn Raft.is_majority(self, count: Size) -> Bool { count > @node_count / 2 }

fn Raft.term_after(self, size: Size) -> Int {
  if size == 0 { 0 } else { @log[size - 1].term }
}

fn Raft.send(edit self, to: Node, rpc: Rpc) {
  @outputs.push(:send(Outgoing { to, body: json.encode_raw(rpc) }))
}

fn Raft.save(edit self, key: Str, value: RawJson) { @outputs.push(:save(Save { key, value })) }

fn Raft.set_vote(edit self, term: Int, voted_for: Node?) {
  (@term, @voted_for) = (term, voted_for)
  remembered: Node? = if @bug == :forget_vote { none } else { voted_for }
  @save("vote", json.encode_raw((term, remembered)))
}

// Replaces the log from position `at` on. It's valid on disk wherever a kill cuts these saves off.
fn Raft.put_entry(edit self, at: Size, entry: Entry) {
  if at < @log.size {
    @log.truncate(at)
    @save("log_size", json.encode_raw(at))
  }

  @log.push(entry)
  @save("log/{@log.size}", json.encode_raw(entry))
  @save("log_size", json.encode_raw(@log.size))
}

fn Raft.commit_to(edit self, size: Size) {
  if size <= @committed { return }
  entries = @log[@committed..size].map(entry => json.encode_raw(entry.value))
  @outputs.push(:commit(Commit { index: @committed + 1, entries }))
  @committed = size
}

fn Raft.receive(edit self, from: Node, rpc: Rpc) {
  term = match rpc {
    :ask(ask) => ask.term
    :vote(vote) => vote.term
    :append(append) => append.term
    :ack(ack) => ack.term
  }

  if term < @term { return }
  if term > @term {
    @set_vote(term, none)
    if @role is :leader(_) { @reset_timer() }
    @role = :follower
  }

  match rpc {
    :ask(ask) => @consider(from, ask)
    :vote(_) => @count_vote(from)
    :append(append) => @follow(from, append)
    :ack(ack) => @note_progress(from, ack)
  }
}

fn Raft.stand_for_election(edit self) {
  @set_vote(@term + 1, @id)
  @role = :candidate([])
  @reset_timer()
  ask = Ask { term: @term, log_size: @log.size, last_term: @term_after(@log.size) }
  for peer in @peers() { @send(peer, :ask(ask)) }
  @count_vote(@id)
}

fn Raft.consider(edit self, candidate: Node, ask: Ask) {
  is_stale = (ask.last_term, ask.log_size) < (@term_after(@log.size), @log.size)
  if is_stale and @bug != :vote_for_stale { return }
  if @voted_for is some(chosen) and chosen != candidate { return }
  @set_vote(@term, candidate)
  @reset_timer()
  @send(candidate, :vote(Vote { term: @term }))
}

fn Raft.count_vote(edit self, voter: Node) {
  :candidate(voters) = edit @role else return
  if not voters.has(voter) or @bug == :count_twice { voters.push(voter) }
  if not @is_majority(voters.size) { return }

  @role = :leader(Map.of(@peers(), peer => (peer, Progress { next: @log.size })))
  @outputs.push(:leader(Leader { term: @term }))
  @lead_with("start of term {@term}")
  @replicate()
}

fn Raft.lead_with(edit self, value: Str) {
  @put_entry(@log.size, Entry { term: @term, value })
  @commit_what_is_replicated()
}

fn Raft.replicate(edit self) {
  :leader(peers) = @role else return
  @timer = heartbeat_ticks
  for peer, progress in copy peers {
    after = progress.next
    entries = copy @log[after..].first_items(max_batch)
    @send(peer, :append(Append {
      term: @term,
      after,
      after_term: @term_after(after),
      entries,
      commit: @committed,
    }))
  }
}

fn Raft.follow(edit self, leader: Node, append: Append) {
  @role = :follower
  @reset_timer()
  if append.after > @log.size or @term_after(append.after) != append.after_term {
    size = min(@log.size, max(append.after - max_batch, 0))
    return @send(leader, :ack(Ack { term: @term, ok: false, size }))
  }

  for offset, entry in append.entries {
    at = append.after + offset
    if @log.get(at)?.term != entry.term { @put_entry(at, entry) }
  }

  matched = append.after + append.entries.size
  @commit_to(min(append.commit, matched))
  @send(leader, :ack(Ack { term: @term, ok: true, size: matched }))
}

fn Raft.note_progress(edit self, peer: Node, ack: Ack) {
  :leader(peers) = edit @role else return
  edit progress = peers[peer]
  if ack.ok { progress.matched = max(progress.matched, ack.size) }
  progress.next = max(progress.matched, ack.size)
  @commit_what_is_replicated()
}

// Only an entry of the leader's own term is committed by counting its copies.
fn Raft.commit_what_is_replicated(edit self) {
  :leader(peers) = @role else return
  sizes = (peers.values().map(progress => progress.matched) + [@log.size]).sorted()
  size = sizes[(@node_count - 1) / 2]
  if @term_after(size) == @term { @commit_to(size) }
}
