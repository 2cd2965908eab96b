import ./views/target { Target }

view Page() {
  <main><Target/></main>
}
