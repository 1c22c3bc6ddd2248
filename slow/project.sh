# What the scripts in this folder share. They read it with `.`, from the project's top.

package=$PWD
projects=$(mktemp -d)
trap 'rm -rf "$projects"' EXIT

# Takes a name and the path of a program. Makes that the main file of a new project that imports the
# package, and goes to that project's folder.
enter_project() {
  mkdir "$projects/$1"
  cd "$projects/$1"
  stet new . tool empty
  stet add "$package" local/yfast
  sed 's|^import yfast|import local/yfast|' "$package/$2" > src/main.stet
}
