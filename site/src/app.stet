import ./stage { Stage }

view Page() {
  <main>
    <Stage place={:bakery_row}/>
  </main>
}
