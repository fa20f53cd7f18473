<style>
/* Nothing has a fixed height, so a long story makes a longer page and is never cut off. */
body { font: 12pt/1.5 Georgia, "Times New Roman", serif; max-width: 160mm; margin: 15mm auto; }
p, dd { white-space: pre-wrap; overflow-wrap: anywhere; }
h1 { font-weight: normal; letter-spacing: 0.1em; text-align: center; border-bottom: 1px solid; }
dl { display: grid; grid-template-columns: max-content 1fr; gap: 1mm 8mm; margin-bottom: 8mm; }
dt, footer { color: #555; }
dd { margin: 0; }
footer { font-size: 8pt; margin-top: 6mm; }
.artist { font-weight: bold; }
.title { font-style: italic; }
.signature { border-top: 1px solid; margin-top: 25mm; width: 70mm; }
.wall_label { font: 16pt/1.35 Helvetica, Arial, sans-serif; border: 1px dashed #999; padding: 8mm; max-width: 140mm; }
.wall_label dl { display: block; }
.wall_label dt { display: none; }
.wall_label .artist { font-size: 24pt; }
.wall_label .catalog_number { font-size: 11pt; }
</style>
