// What a link holds. A town's has its sketch, and a puzzle's has its parcel, which is in
// parcel.stet.
import codec
import ./harbor { harbor }
import ./project { Project }
import ./sketch

// What a link leads to. Its code is in the query, under this name.
pub type Subject = town | puzzle

pub fn town_code(project: Project) -> Text { codec.base64_url(sketch.sketch_of(project.town)) }

// The town that a code holds, if it could have been built in the harbor.
pub fn read_town_code(code: Str) -> Project? {
  harbor.load(try sketch.parse((try codec.from_base64(code)).utf8_lossy()))
}
