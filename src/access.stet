// Who is asking, and what their job lets them do. Anyone who is signed in may read everything.
import error
import server/auth
import server/http { SignedIn }
import server/verbs { NoDatabase }
import ./inputs
import ./staff

// `role` is the number that stands for the job in the staff file. It isn't a rank.
pub table Job | role: Int {
  planner     | 1
  inspector   | 2
  clerk       | 3
}

pub fn sign_in(request: http.SignInRequest, staff_file: Path) -> auth.SignIn<Text> {
  auth.by_token(request.bearer(), staff.tokens(staff_file).value)
}

data Write { request: http.Request }

// Every write is one job's and comes through here, so this is also where its URL is checked.
fn permit(caller: SignedIn<Text>, write: Write, job: Job) {
  if caller.role != job.role {
    fail error.forbidden("This is the {job}'s job.", code: "wrong_role")
  }

  inputs.check_parameters(write.request, known: [])
}

pub check Planner { pub caller: SignedIn<Text> }

pub Planner is verbs.Caller<Text> {
  checks = ["planner"]
  fn admit(take by: SignedIn<Text>, write: Write, edit _tx: NoDatabase) -> Planner {
    permit(by, write, :planner)
    Planner { caller: by }
  }
}

pub check Inspector { pub caller: SignedIn<Text> }

pub Inspector is verbs.Caller<Text> {
  checks = ["inspector"]
  fn admit(take by: SignedIn<Text>, write: Write, edit _tx: NoDatabase) -> Inspector {
    permit(by, write, :inspector)
    Inspector { caller: by }
  }
}

pub check Clerk { pub caller: SignedIn<Text> }

pub Clerk is verbs.Caller<Text> {
  checks = ["clerk"]
  fn admit(take by: SignedIn<Text>, write: Write, edit _tx: NoDatabase) -> Clerk {
    permit(by, write, :clerk)
    Clerk { caller: by }
  }
}
