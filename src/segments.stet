// The routes for recorded segments and their files.
import error
import json { Json }
import server/attachments
import server/http { Created, Reply, Request, Response, SignedIn }
import server/private_rows { Private }
import server/rules
import server/saved_state { Tx }
import server/verbs { Verbs }
import ./access { Viewer }
import ./inputs { NewName, NewTime }
import ./paging { Page, PageQuery }
import ./state { database, max_segment_bytes, max_segments, Segment, State }

pub fn add_routes(edit router: http.Router<Text>) {
  router.with(http.Options { max_body: max_segment_bytes, stream_body: true }, group => {
    group.write_stream("POST /missions/:mission/segments", upload)
  })

  router.read("GET /missions/:mission/segments", list)
  router.stream("GET /missions/:mission/segments/:id/file", download)
  router.write("PUT /missions/:mission/segments/:id/priority", put_priority)
}

pub data SegmentView {
  id: Text,
  name: Text,
  priority: Int,
  recorded_at: Moment,
  size_bytes: Int,
  sha256: Text,
  received_in: Text?,
}

pub SegmentView is Json { writes_null = true }

pub fn SegmentView.new(id: Str, segment: Segment, take received_in: Text?) -> SegmentView {
  SegmentView {
    id,
    name: segment.name,
    priority: segment.priority,
    recorded_at: segment.recorded_at,
    size_bytes: segment.file.blob.size,
    sha256: segment.file.sha256,
    received_in,
  }
}

// For an id that's in a plan or a report.
pub fn view(state: State, viewer: Viewer, mission: Str, id: Str) -> SegmentView {
  claim result.shows(state, mission, id)

  stored = state.segments.get((mission, id)) else panic("a segment is never removed")
  SegmentView(id, viewer.read(stored), state.received_in(mission, id))
}

pub spec fn SegmentView.shows(self, state: State, mission: Str, id: Str) -> Bool {
  segment = state.segment(mission, id) else return false
  @id == id
    and @name == segment.name
    and @priority == segment.priority
    and @recorded_at == segment.recorded_at
    and @size_bytes == segment.file.blob.size
    and @sha256 == segment.file.sha256
    and every pass_id: Text {
      (@received_in == pass_id) == state.has_received(mission, pass_id, id)
    }
}

// The request's body is the file, so the rest comes in its query.
data NewSegment is http.Query { name: NewName, priority: Int, recorded_at: NewTime }

fn upload(
  caller: SignedIn<Text>,
  edit out: http.Stream,
  request: Request,
  mission: Str,
  new: NewSegment,
) {
  attachments.receive(
    request,
    rules.caller(caller),
    database.upload_folder(),
    max_segment_bytes,
    edit out,
    database,
    // This runs before the body is read.
    (state, tx) => {
      permit_upload(state, tx, mission)
      mission  // whose quota the file counts against
    },
    (state, tx, file) => {
      // The library asks again in this change, but the proofs of `State.rules` don't know that.
      permit_upload(state, tx, mission)
      if file.blob.size == 0 { fail error.bad_request("the segment's file is empty") }
      id = tx.new_id()
      segment = Segment {
        name: new.name,
        priority: new.priority,
        recorded_at: new.recorded_at,
        file,
      }

      state.segments.insert((mission, id), Private(mission, segment))
      state.mark_plan_stale(mission)
      Created(SegmentView(id, segment, received_in: none)).respond()
    },
  )
}

fn permit_upload(state: State, tx: Tx, mission: Str) {
  access.permit(state, tx, mission, :manage_segments)
  if state.segments.count_under(mission) >= max_segments {
    fail error.conflict(code: "too_many_segments")
  }
}

data NewPriority is Json { priority: Int }

fn put_priority(
  caller: SignedIn<Text>,
  request: Request,
  mission: Str,
  id: Str,
  new: NewPriority,
) -> Response {
  database.write(request, caller, (state, tx) => {
    access.permit(state, tx, mission, :manage_segments)
    set_priority(edit state, access.viewer_for(state, caller, mission), mission, id, new.priority)
    http.empty(204)
  })
}

fn set_priority(edit state: State, viewer: Viewer, mission: Str, id: Str, priority: Int) {
  // Any stored segment can be given any priority, and its own one changes nothing.
  claim succeeds == ((old state).segment(mission, id) is not none)
  claim if succeeds { state.segment(mission, id)?.priority == priority }
  claim if (old state).segment(mission, id)?.priority == priority { identical(state, old state) }

  // No other segment changes, in any mission.
  claim every key: (Text, Text) {
    if key.0 != mission or key.1 != id {
      identical(state.segments.row(key), (old state).segments.row(key))
    }
  }

  stored = error.found(state.segments.get((mission, id)))
  segment = viewer.read(stored)
  if segment.priority == priority { return }

  state.segments.put((mission, id), Private(mission, Segment { ..segment, priority }))
  state.mark_plan_stale(mission)
}

fn list(
  caller: SignedIn<Text>,
  request: Request,
  mission: Str,
  query: PageQuery,
) -> Page<SegmentView> {
  database.read(request, state => read_page(state, caller, mission, query))
}

pub fn read_page(
  state: State,
  caller: SignedIn<Text>,
  mission: Str,
  query: PageQuery,
) -> Page<SegmentView> {
  viewer = access.viewer_for(state, caller, mission)
  rows = state.segments.all().under(mission)
  Page.of(rows.page(query.from, query.limit, ((_, id), stored) => {
    SegmentView(id, viewer.read(stored), state.received_in(mission, id))
  }))
}

fn download(
  caller: SignedIn<Text>,
  edit out: http.Stream,
  request: Request,
  mission: Str,
  id: Str,
) {
  Segment { name, file, .. } = database.read(request, state => read_one(state, caller, mission, id))

  attachments.send(
    request,
    database.upload_folder(),
    file,
    "application/octet-stream",
    name,
    edit out,
  )
}

pub fn read_one(state: State, caller: SignedIn<Text>, mission: Str, id: Str) -> Segment {
  // A member of the crew gets each stored segment, with its own file.
  claim succeeds
    == (state.crew.has((mission, caller.id)) and state.segment(mission, id) is not none)
  claim if succeeds { state.segment(mission, id) == result }

  viewer = access.viewer_for(state, caller, mission)
  copy viewer.read(error.found(state.segments.get((mission, id))))
}
