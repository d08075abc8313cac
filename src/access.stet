// Who may see and do what. An export that takes `Staff` is only for yardmasters, and every other
// test of who the user is goes here.
import server/backend { User }
import ./roles { Role }

pub fn is_yardmaster(user: User) -> Bool { user.role >= Role.yardmaster.rank() }
