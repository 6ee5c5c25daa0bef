{"blobs":[{"id":0,"x":636.32,"y":485.72,"radius":5.05,"tilt":-0.4,"flatness":1},{"id":1,"x":634.32,"y":476.27,"radius":5.22,"tilt":-0.42,"flatness":1},{"id":2,"x":645.98,"y":482.79,"radius":5.21,"tilt":0.46,"flatness":1},{"id":3,"x":656.69,"y":478.58,"radius":6.35,"tilt":0.9,"flatness":1},{"id":4,"x":646.49,"y":472.98,"radius":4.86,"tilt":0.08,"flatness":1},{"id":5,"x":638.44,"y":467.98,"radius":4.7,"tilt":0.02,"flatness":1},{"id":6,"x":623.61,"y":483.17,"radius":5.55,"tilt":-0.9,"flatness":1},{"id":7,"x":655.83,"y":467.13,"radius":5.41,"tilt":0.9,"flatness":1},{"id":8,"x":628.23,"y":466.57,"radius":5.63,"tilt":-0.39,"flatness":1},{"id":9,"x":646.49,"y":462.33,"radius":5.7,"tilt":0.08,"flatness":1},{"id":10,"x":635.79,"y":458.26,"radius":5.79,"tilt":-0.15,"flatness":1},{"id":11,"x":645,"y":451.81,"radius":5.57,"tilt":0.07,"flatness":1},{"id":12,"x":654.26,"y":445.13,"radius":6.15,"tilt":0.32,"flatness":1},{"id":13,"x":659.29,"y":435.86,"radius":4.57,"tilt":0.56,"flatness":1},{"id":14,"x":634.83,"y":448.02,"radius":4.99,"tilt":-0.38,"flatness":1},{"id":15,"x":612.15,"y":484.31,"radius":5.82,"tilt":-0.61,"flatness":1},{"id":16,"x":642.85,"y":441.83,"radius":5.38,"tilt":-0.05,"flatness":1},{"id":17,"x":650.2,"y":435.7,"radius":4.3,"tilt":0.23,"flatness":1},{"id":18,"x":655.66,"y":456.98,"radius":4.91,"tilt":0.9,"flatness":1},{"id":19,"x":617.54,"y":475,"radius":4.94,"tilt":-0.07,"flatness":1},{"id":20,"x":641.98,"y":432.95,"radius":4.27,"tilt":0.12,"flatness":1},{"id":21,"x":617.56,"y":465.47,"radius":4.84,"tilt":-0.63,"flatness":1},{"id":22,"x":649.33,"y":427.08,"radius":4.47,"tilt":0.24,"flatness":1},{"id":23,"x":633.32,"y":439,"radius":4.49,"tilt":-0.42,"flatness":1},{"id":24,"x":623.09,"y":456.51,"radius":5.76,"tilt":-0.56,"flatness":1},{"id":25,"x":639.83,"y":424.77,"radius":4.96,"tilt":0.13,"flatness":1},{"id":26,"x":630.07,"y":429.84,"radius":5.57,"tilt":-0.77,"flatness":1},{"id":27,"x":624.17,"y":444.81,"radius":6.17,"tilt":-0.18,"flatness":1},{"id":28,"x":599.93,"y":483.8,"radius":6.33,"tilt":-0.56,"flatness":1},{"id":29,"x":668.86,"y":484.62,"radius":5.38,"tilt":0.56,"flatness":1},{"id":30,"x":631.39,"y":419.49,"radius":5.23,"tilt":-0.71,"flatness":1},{"id":31,"x":642.22,"y":416.26,"radius":4.26,"tilt":0.9,"flatness":1},{"id":32,"x":667.5,"y":473.91,"radius":5.43,"tilt":0.9,"flatness":1},{"id":33,"x":635.3,"y":410.4,"radius":4.88,"tilt":0.24,"flatness":1},{"id":34,"x":651.85,"y":416.05,"radius":5.59,"tilt":0.68,"flatness":1},{"id":35,"x":606.37,"y":468.36,"radius":5.63,"tilt":-0.89,"flatness":1},{"id":36,"x":656.16,"y":406.67,"radius":5.02,"tilt":0.9,"flatness":1},{"id":37,"x":644.85,"y":405.99,"radius":5.89,"tilt":-0.36,"flatness":1},{"id":38,"x":667.56,"y":460.14,"radius":5.99,"tilt":0.89,"flatness":1},{"id":39,"x":652.04,"y":396.94,"radius":5.93,"tilt":0.9,"flatness":1},{"id":40,"x":619.39,"y":434.4,"radius":5.41,"tilt":-0.73,"flatness":1},{"id":41,"x":623.07,"y":412.78,"radius":5.67,"tilt":-0.9,"flatness":1},{"id":42,"x":640.54,"y":395.59,"radius":5.67,"tilt":-0.41,"flatness":1},{"id":43,"x":647.28,"y":387.57,"radius":4.87,"tilt":0.33,"flatness":1},{"id":44,"x":610.99,"y":458.93,"radius":4.48,"tilt":-0.22,"flatness":1},{"id":45,"x":628.31,"y":403.99,"radius":4.8,"tilt":-0.21,"flatness":1},{"id":46,"x":658.99,"y":426.47,"radius":5.15,"tilt":0.16,"flatness":1},{"id":47,"x":666.06,"y":446.36,"radius":5.76,"tilt":0.42,"flatness":1},{"id":48,"x":681.72,"y":486.05,"radius":4.2,"tilt":0.03,"flatness":1},{"id":49,"x":589.21,"y":485.93,"radius":4.31,"tilt":-0.61,"flatness":1},{"id":50,"x":612.33,"y":448.39,"radius":6.34,"tilt":-0.49,"flatness":1},{"id":51,"x":637.62,"y":386,"radius":4.79,"tilt":-0.09,"flatness":1},{"id":52,"x":640.28,"y":377.13,"radius":4.93,"tilt":0.3,"flatness":1},{"id":53,"x":678.4,"y":476.72,"radius":6,"tilt":0.82,"flatness":1},{"id":54,"x":677.07,"y":465.83,"radius":5.16,"tilt":0.76,"flatness":1},{"id":55,"x":654.22,"y":379.32,"radius":6.22,"tilt":0.89,"flatness":1},{"id":56,"x":647.4,"y":371.49,"radius":4.41,"tilt":-0.05,"flatness":1},{"id":57,"x":689.75,"y":482.05,"radius":4.87,"tilt":0.9,"flatness":1},{"id":58,"x":590.32,"y":476.08,"radius":5.89,"tilt":-0.69,"flatness":1},{"id":59,"x":688.94,"y":472.45,"radius":4.94,"tilt":0.47,"flatness":1},{"id":60,"x":596.38,"y":467.91,"radius":4.49,"tilt":-0.42,"flatness":1},{"id":61,"x":656.53,"y":368.62,"radius":4.92,"tilt":0.89,"flatness":1},{"id":62,"x":677.85,"y":455.46,"radius":5.31,"tilt":0.54,"flatness":1},{"id":63,"x":599.99,"y":458.78,"radius":5.34,"tilt":-0.65,"flatness":1},{"id":64,"x":630,"y":394.61,"radius":5.07,"tilt":-0.63,"flatness":1},{"id":65,"x":648.95,"y":362.14,"radius":5.29,"tilt":0.47,"flatness":1},{"id":66,"x":662.43,"y":417.02,"radius":5.04,"tilt":0.75,"flatness":1},{"id":67,"x":638.78,"y":367.6,"radius":4.35,"tilt":-0.56,"flatness":1},{"id":68,"x":639.33,"y":358.95,"radius":4.92,"tilt":0.15,"flatness":1},{"id":69,"x":644.14,"y":350.23,"radius":5.68,"tilt":0.09,"flatness":1},{"id":70,"x":629.8,"y":359.54,"radius":4.62,"tilt":-0.64,"flatness":1},{"id":71,"x":601.22,"y":448.9,"radius":4.81,"tilt":-0.65,"flatness":1},{"id":72,"x":597.98,"y":431.12,"radius":5.04,"tilt":-0.88,"flatness":1},{"id":73,"x":630.75,"y":379.75,"radius":4.78,"tilt":0.12,"flatness":1},{"id":74,"x":618.47,"y":403.91,"radius":4.5,"tilt":-0.23,"flatness":1},{"id":75,"x":604.8,"y":439.22,"radius":5.65,"tilt":-0.37,"flatness":1},{"id":76,"x":609.54,"y":429.29,"radius":5.72,"tilt":-0.4,"flatness":1},{"id":77,"x":667.76,"y":407.13,"radius":6.33,"tilt":0.51,"flatness":1},{"id":78,"x":579.69,"y":483.97,"radius":5.45,"tilt":-0.86,"flatness":1},{"id":79,"x":632.12,"y":350.26,"radius":5.21,"tilt":-0.07,"flatness":1},{"id":80,"x":637.66,"y":341.57,"radius":5.57,"tilt":-0.55,"flatness":1},{"id":81,"x":612.82,"y":418.2,"radius":6.01,"tilt":0.13,"flatness":1},{"id":82,"x":578.6,"y":472.9,"radius":5.74,"tilt":-0.59,"flatness":1},{"id":83,"x":676.27,"y":445.91,"radius":4.51,"tilt":0.61,"flatness":1},{"id":84,"x":620.67,"y":395.55,"radius":4.39,"tilt":-0.26,"flatness":1},{"id":85,"x":603.6,"y":412.36,"radius":5.04,"tilt":-0.7,"flatness":1},{"id":86,"x":629.29,"y":369.68,"radius":5.56,"tilt":-0.14,"flatness":1},{"id":87,"x":650.3,"y":342.05,"radius":4.82,"tilt":0.62,"flatness":1},{"id":88,"x":644.28,"y":332.53,"radius":6.39,"tilt":0.33,"flatness":1},{"id":89,"x":620.56,"y":385.83,"radius":5.81,"tilt":0.08,"flatness":1},{"id":90,"x":673,"y":436.23,"radius":5.74,"tilt":0.14,"flatness":1},{"id":91,"x":646.63,"y":321.2,"radius":5.88,"tilt":0.63,"flatness":1},{"id":92,"x":642.78,"y":311.45,"radius":5.13,"tilt":0.15,"flatness":1},{"id":93,"x":620.78,"y":375.48,"radius":4.93,"tilt":0.12,"flatness":1},{"id":94,"x":608.19,"y":402.56,"radius":5.78,"tilt":-0.46,"flatness":1},{"id":95,"x":586.67,"y":465.71,"radius":5.21,"tilt":-0.14,"flatness":1},{"id":96,"x":630.91,"y":333.67,"radius":5.27,"tilt":-0.24,"flatness":1},{"id":97,"x":635.97,"y":325.55,"radius":4.73,"tilt":-0.61,"flatness":1},{"id":98,"x":568.99,"y":484.92,"radius":5.17,"tilt":-0.55,"flatness":1},{"id":99,"x":673.48,"y":426.05,"radius":4.52,"tilt":0.03,"flatness":1},{"id":100,"x":611.15,"y":391.93,"radius":5.35,"tilt":-0.79,"flatness":1},{"id":101,"x":663.54,"y":390.41,"radius":5.98,"tilt":0.25,"flatness":1},{"id":102,"x":635.53,"y":316.92,"radius":4.31,"tilt":-0.54,"flatness":1},{"id":103,"x":637.4,"y":302.44,"radius":5.67,"tilt":-0.05,"flatness":1},{"id":104,"x":687.02,"y":462.92,"radius":4.96,"tilt":0.68,"flatness":1},{"id":105,"x":610.52,"y":382.02,"radius":4.8,"tilt":-0.9,"flatness":1},{"id":106,"x":610.9,"y":372.08,"radius":5.37,"tilt":-0.86,"flatness":1},{"id":107,"x":619.26,"y":365.65,"radius":5.23,"tilt":-0.7,"flatness":1},{"id":108,"x":677.7,"y":403.1,"radius":4.44,"tilt":0.5,"flatness":1},{"id":109,"x":659.92,"y":343.05,"radius":4.59,"tilt":0.67,"flatness":1},{"id":110,"x":657.23,"y":355.21,"radius":5.67,"tilt":0.84,"flatness":1},{"id":111,"x":700.26,"y":484.88,"radius":5.25,"tilt":0.55,"flatness":1},{"id":112,"x":621.38,"y":356.52,"radius":4.38,"tilt":-0.75,"flatness":1},{"id":113,"x":650.6,"y":305.6,"radius":4.9,"tilt":0.93,"flatness":1},{"id":114,"x":621.64,"y":346.36,"radius":6.07,"tilt":-0.29,"flatness":1},{"id":115,"x":655.22,"y":330.16,"radius":5.09,"tilt":0.85,"flatness":1},{"id":116,"x":666.47,"y":368.42,"radius":5.04,"tilt":0.44,"flatness":1},{"id":117,"x":646.33,"y":296.69,"radius":5.19,"tilt":0.76,"flatness":1},{"id":118,"x":597.89,"y":378.21,"radius":5.89,"tilt":-0.43,"flatness":1},{"id":119,"x":637.32,"y":292.42,"radius":4.54,"tilt":-0.64,"flatness":1},{"id":120,"x":645.58,"y":285.73,"radius":6.15,"tilt":0.9,"flatness":1},{"id":121,"x":589.69,"y":455.81,"radius":5.38,"tilt":-0.44,"flatness":1},{"id":122,"x":635.45,"y":279.63,"radius":5.72,"tilt":-0.63,"flatness":1},{"id":123,"x":627.84,"y":310.86,"radius":5.64,"tilt":-0.76,"flatness":1},{"id":124,"x":643.15,"y":272.89,"radius":4.69,"tilt":0.79,"flatness":1},{"id":125,"x":586.91,"y":445.84,"radius":5.04,"tilt":-0.16,"flatness":1},{"id":126,"x":634.18,"y":268.26,"radius":5.6,"tilt":-0.42,"flatness":1},{"id":127,"x":684.34,"y":429.02,"radius":6.25,"tilt":0.78,"flatness":1},{"id":128,"x":638.67,"y":258.81,"radius":5.3,"tilt":0.06,"flatness":1},{"id":129,"x":627.33,"y":300.86,"radius":4.54,"tilt":-0.33,"flatness":1},{"id":130,"x":621.16,"y":335.79,"radius":4.69,"tilt":-0.26,"flatness":1},{"id":131,"x":596.79,"y":421.59,"radius":4.44,"tilt":-0.07,"flatness":1},{"id":132,"x":643.61,"y":250.94,"radius":4.21,"tilt":0.28,"flatness":1},{"id":133,"x":656.78,"y":320.99,"radius":4.27,"tilt":0.64,"flatness":1},{"id":134,"x":648.5,"y":258.14,"radius":4.55,"tilt":0.87,"flatness":1},{"id":135,"x":635.36,"y":244.93,"radius":6.22,"tilt":-0.73,"flatness":1},{"id":136,"x":638.78,"y":235.06,"radius":4.46,"tilt":-0.69,"flatness":1},{"id":137,"x":638.46,"y":226.11,"radius":4.64,"tilt":-0.71,"flatness":1},{"id":138,"x":622.56,"y":325.28,"radius":6.02,"tilt":-0.61,"flatness":1},{"id":139,"x":666.54,"y":350.79,"radius":4.81,"tilt":0.58,"flatness":1},{"id":140,"x":608.64,"y":362.11,"radius":4.94,"tilt":-0.38,"flatness":1},{"id":141,"x":638.35,"y":215.25,"radius":6.34,"tilt":-0.43,"flatness":1},{"id":142,"x":627.92,"y":291.65,"radius":4.91,"tilt":-0.15,"flatness":1},{"id":143,"x":608.67,"y":338.22,"radius":5.26,"tilt":-0.61,"flatness":1},{"id":144,"x":594.15,"y":411.43,"radius":4.43,"tilt":-0.57,"flatness":0.99},{"id":145,"x":628.94,"y":256.83,"radius":4.78,"tilt":-0.87,"flatness":1},{"id":146,"x":610.72,"y":327.47,"radius":5.74,"tilt":-0.83,"flatness":1},{"id":147,"x":588.45,"y":435.52,"radius":5.47,"tilt":-0.43,"flatness":1},{"id":148,"x":652.59,"y":277.88,"radius":4.62,"tilt":0.61,"flatness":1},{"id":149,"x":675.55,"y":392.7,"radius":6.25,"tilt":0.43,"flatness":1},{"id":150,"x":656.29,"y":297.86,"radius":4.85,"tilt":0.83,"flatness":1},{"id":151,"x":552.21,"y":484.79,"radius":5.5,"tilt":0.44,"flatness":1},{"id":152,"x":541.8,"y":485.93,"radius":4.45,"tilt":-0.33,"flatness":1},{"id":153,"x":535.19,"y":479.75,"radius":4.62,"tilt":-0.75,"flatness":1},{"id":154,"x":560.89,"y":480.43,"radius":4.34,"tilt":0.37,"flatness":1},{"id":155,"x":544.93,"y":476.77,"radius":5.62,"tilt":-0.19,"flatness":1},{"id":156,"x":539.02,"y":467.38,"radius":6.05,"tilt":-0.85,"flatness":1},{"id":157,"x":545.63,"y":458.59,"radius":5.3,"tilt":0.3,"flatness":1},{"id":158,"x":536.1,"y":457.78,"radius":4.26,"tilt":-0.74,"flatness":1},{"id":159,"x":554.6,"y":474.39,"radius":4.48,"tilt":-0.29,"flatness":1},{"id":160,"x":550.57,"y":466.81,"radius":4.28,"tilt":0.29,"flatness":1},{"id":161,"x":536.72,"y":447.8,"radius":6.39,"tilt":-0.3,"flatness":1},{"id":162,"x":559.61,"y":465.79,"radius":4.76,"tilt":0.33,"flatness":1},{"id":163,"x":567.44,"y":473.02,"radius":6.09,"tilt":0.45,"flatness":1},{"id":164,"x":555.04,"y":454.6,"radius":5.16,"tilt":-0.3,"flatness":1},{"id":165,"x":524.18,"y":483.69,"radius":6.36,"tilt":-0.52,"flatness":1},{"id":166,"x":526.21,"y":444.65,"radius":4.61,"tilt":-0.67,"flatness":1},{"id":167,"x":530.54,"y":436.07,"radius":5.09,"tilt":-0.64,"flatness":1},{"id":168,"x":573.31,"y":463.28,"radius":5.45,"tilt":0.05,"flatness":1},{"id":169,"x":548.68,"y":446.06,"radius":5.59,"tilt":0.15,"flatness":1},{"id":170,"x":564.8,"y":457.34,"radius":5.26,"tilt":0.46,"flatness":1},{"id":171,"x":562.95,"y":446.85,"radius":5.68,"tilt":0.32,"flatness":1},{"id":172,"x":541.77,"y":436.78,"radius":6,"tilt":0.28,"flatness":1},{"id":173,"x":555.96,"y":439.62,"radius":4.38,"tilt":0.27,"flatness":1},{"id":174,"x":551.73,"y":430.89,"radius":5.61,"tilt":0.27,"flatness":1},{"id":175,"x":551.07,"y":420.28,"radius":5.37,"tilt":0.3,"flatness":1},{"id":176,"x":555.08,"y":410.31,"radius":5.91,"tilt":0.54,"flatness":1},{"id":177,"x":575.43,"y":448.29,"radius":6.33,"tilt":0.61,"flatness":1},{"id":178,"x":534.58,"y":426.07,"radius":6.07,"tilt":-0.41,"flatness":1},{"id":179,"x":540.86,"y":417.51,"radius":4.83,"tilt":-0.09,"flatness":1},{"id":180,"x":520.63,"y":473.11,"radius":5,"tilt":-0.27,"flatness":1},{"id":181,"x":544.34,"y":408.43,"radius":4.85,"tilt":0.03,"flatness":1},{"id":182,"x":528.94,"y":469.19,"radius":4.37,"tilt":0.39,"flatness":1},{"id":183,"x":550.42,"y":401.22,"radius":4.85,"tilt":0.14,"flatness":1},{"id":184,"x":521.78,"y":463.71,"radius":4.58,"tilt":-0.13,"flatness":1},{"id":185,"x":549.41,"y":392.01,"radius":4.75,"tilt":0.2,"flatness":1},{"id":186,"x":569.75,"y":439.16,"radius":4.53,"tilt":0.07,"flatness":1},{"id":187,"x":543.9,"y":384.3,"radius":5.05,"tilt":-0.19,"flatness":1},{"id":188,"x":555.56,"y":384.1,"radius":5.43,"tilt":0.54,"flatness":1},{"id":189,"x":508.51,"y":484.15,"radius":6.05,"tilt":-0.07,"flatness":1},{"id":190,"x":509.94,"y":472.61,"radius":5.72,"tilt":-0.48,"flatness":1},{"id":191,"x":565.29,"y":417.52,"radius":6.2,"tilt":0.83,"flatness":1},{"id":192,"x":549.17,"y":375.76,"radius":5.34,"tilt":-0.19,"flatness":1},{"id":193,"x":578.05,"y":434.24,"radius":5.29,"tilt":0.08,"flatness":1},{"id":194,"x":560.21,"y":372.83,"radius":6.16,"tilt":0.9,"flatness":1},{"id":195,"x":533.38,"y":407,"radius":6.2,"tilt":-0.9,"flatness":1},{"id":196,"x":540.47,"y":397.87,"radius":5.45,"tilt":-0.54,"flatness":1},{"id":197,"x":534.53,"y":388.58,"radius":5,"tilt":-0.79,"flatness":1},{"id":198,"x":550.94,"y":364.95,"radius":6.03,"tilt":0.3,"flatness":1},{"id":199,"x":540.78,"y":361.67,"radius":4.55,"tilt":-0.86,"flatness":1},{"id":200,"x":575.18,"y":423.68,"radius":6.05,"tilt":-0.53,"flatness":1},{"id":201,"x":586.96,"y":424.25,"radius":6.13,"tilt":0.1,"flatness":1},{"id":202,"x":570.34,"y":407.36,"radius":5.6,"tilt":-0.05,"flatness":1},{"id":203,"x":561.39,"y":399.69,"radius":6.35,"tilt":-0.31,"flatness":1},{"id":204,"x":581.49,"y":413.95,"radius":5.57,"tilt":-0.02,"flatness":1},{"id":205,"x":547.64,"y":353.92,"radius":5.78,"tilt":-0.43,"flatness":1},{"id":206,"x":563.44,"y":361.62,"radius":5.68,"tilt":-0.11,"flatness":1},{"id":207,"x":575.46,"y":397.06,"radius":6.14,"tilt":0.82,"flatness":1},{"id":208,"x":564.84,"y":389.59,"radius":4.49,"tilt":-0.29,"flatness":1},{"id":209,"x":574.34,"y":384.89,"radius":6.21,"tilt":-0.53,"flatness":1},{"id":210,"x":559.68,"y":351.38,"radius":5.34,"tilt":0.71,"flatness":1},{"id":211,"x":586.93,"y":389.69,"radius":5.53,"tilt":0.9,"flatness":1},{"id":212,"x":534.9,"y":378.61,"radius":5.24,"tilt":-0.56,"flatness":1},{"id":213,"x":584.46,"y":378.56,"radius":5.88,"tilt":-0.52,"flatness":1},{"id":214,"x":540.68,"y":370.8,"radius":4.6,"tilt":-0.63,"flatness":1},{"id":215,"x":512.99,"y":463.29,"radius":4.26,"tilt":-0.41,"flatness":1},{"id":216,"x":552.54,"y":345.26,"radius":4.2,"tilt":-0.04,"flatness":1},{"id":217,"x":543.46,"y":341.59,"radius":5.7,"tilt":-0.9,"flatness":1},{"id":218,"x":574.01,"y":366.57,"radius":4.43,"tilt":0.51,"flatness":1},{"id":219,"x":517.12,"y":455.06,"radius":5.07,"tilt":-0.12,"flatness":1},{"id":220,"x":590.99,"y":370.12,"radius":4.79,"tilt":-0.01,"flatness":1},{"id":221,"x":573.78,"y":356.05,"radius":6.12,"tilt":0.47,"flatness":1},{"id":222,"x":568.84,"y":346.25,"radius":5.1,"tilt":0.71,"flatness":1},{"id":223,"x":551.01,"y":335.18,"radius":4.35,"tilt":-0.11,"flatness":1},{"id":224,"x":560.43,"y":341.26,"radius":4.84,"tilt":0.54,"flatness":1},{"id":225,"x":542.51,"y":331.16,"radius":4.98,"tilt":-0.81,"flatness":1},{"id":226,"x":550.85,"y":326.3,"radius":4.71,"tilt":0.37,"flatness":1},{"id":227,"x":542.43,"y":321.19,"radius":5.18,"tilt":-0.69,"flatness":1},{"id":228,"x":552.17,"y":316.07,"radius":5.87,"tilt":-0.01,"flatness":1},{"id":229,"x":553.25,"y":304.12,"radius":6.39,"tilt":0.68,"flatness":1},{"id":230,"x":496.14,"y":483.16,"radius":6.33,"tilt":-0.62,"flatness":1},{"id":231,"x":517.61,"y":438.13,"radius":6.23,"tilt":-0.78,"flatness":1},{"id":232,"x":550.99,"y":291.88,"radius":6.25,"tilt":0.23,"flatness":1},{"id":233,"x":551.95,"y":281.51,"radius":4.3,"tilt":0.06,"flatness":1},{"id":234,"x":541.87,"y":301.44,"radius":5.36,"tilt":-0.89,"flatness":1},{"id":235,"x":525.32,"y":400.49,"radius":4.2,"tilt":-0.31,"flatness":1},{"id":236,"x":559.98,"y":330.57,"radius":5.42,"tilt":0.85,"flatness":1},{"id":237,"x":522.64,"y":427.33,"radius":5.74,"tilt":-0.55,"flatness":1},{"id":238,"x":562.19,"y":319.84,"radius":4.77,"tilt":0.63,"flatness":1},{"id":239,"x":523.49,"y":386.73,"radius":6.17,"tilt":-0.87,"flatness":1},{"id":240,"x":738.41,"y":485.37,"radius":4.95,"tilt":0.77,"flatness":1},{"id":241,"x":726.9,"y":484.37,"radius":5.87,"tilt":-0.9,"flatness":1},{"id":242,"x":734.3,"y":476.39,"radius":5.32,"tilt":-0.48,"flatness":1},{"id":243,"x":743.63,"y":474.4,"radius":4.34,"tilt":0.12,"flatness":1},{"id":244,"x":730.8,"y":467.36,"radius":4.72,"tilt":-0.21,"flatness":1},{"id":245,"x":740.19,"y":466.41,"radius":4.66,"tilt":0.24,"flatness":1},{"id":246,"x":714.21,"y":484.28,"radius":5.98,"tilt":-0.3,"flatness":1},{"id":247,"x":737.28,"y":457.92,"radius":4.89,"tilt":0.16,"flatness":1},{"id":248,"x":720.57,"y":475.14,"radius":5.25,"tilt":-0.02,"flatness":1},{"id":249,"x":754.53,"y":484.19,"radius":6.07,"tilt":0.12,"flatness":1},{"id":250,"x":720.83,"y":464.18,"radius":5.83,"tilt":0.09,"flatness":1},{"id":251,"x":736.91,"y":448.01,"radius":5.76,"tilt":0.17,"flatness":1},{"id":252,"x":745.03,"y":442.06,"radius":4.79,"tilt":0.9,"flatness":1},{"id":253,"x":752.37,"y":474.2,"radius":4.45,"tilt":0.57,"flatness":1},{"id":254,"x":727.25,"y":454.94,"radius":5.61,"tilt":0.13,"flatness":1},{"id":255,"x":727.33,"y":444.48,"radius":4.87,"tilt":-0.25,"flatness":1},{"id":256,"x":734.28,"y":438.08,"radius":4.65,"tilt":-0.08,"flatness":1},{"id":257,"x":749.96,"y":465.1,"radius":5.23,"tilt":0.68,"flatness":1},{"id":258,"x":747.71,"y":454.47,"radius":5.77,"tilt":0.9,"flatness":1},{"id":259,"x":725.05,"y":435.33,"radius":4.74,"tilt":-0.55,"flatness":1},{"id":260,"x":706.19,"y":476.31,"radius":5.38,"tilt":-0.36,"flatness":1},{"id":261,"x":711.23,"y":467.97,"radius":5.21,"tilt":0.16,"flatness":1},{"id":262,"x":698.77,"y":467.84,"radius":6.07,"tilt":-0.2,"flatness":1},{"id":263,"x":766.65,"y":484.25,"radius":5.85,"tilt":0.56,"flatness":1},{"id":264,"x":706,"y":459.36,"radius":5.31,"tilt":0.15,"flatness":1},{"id":265,"x":732.74,"y":429.5,"radius":4.26,"tilt":-0.07,"flatness":1},{"id":266,"x":724.38,"y":426.39,"radius":4.4,"tilt":-0.25,"flatness":1},{"id":267,"x":742.55,"y":432.49,"radius":5.37,"tilt":0.85,"flatness":1},{"id":268,"x":742.36,"y":422.63,"radius":4.74,"tilt":0.9,"flatness":1},{"id":269,"x":695.43,"y":455.76,"radius":6.26,"tilt":-0.39,"flatness":1},{"id":270,"x":731.98,"y":419.42,"radius":5.98,"tilt":-0.05,"flatness":1},{"id":271,"x":740.64,"y":414.03,"radius":4.27,"tilt":0.51,"flatness":1},{"id":272,"x":715.19,"y":454.97,"radius":5.19,"tilt":-0.08,"flatness":1},{"id":273,"x":705.01,"y":448.64,"radius":5.68,"tilt":0.19,"flatness":1},{"id":274,"x":740.96,"y":405.4,"radius":4.55,"tilt":0.48,"flatness":1},{"id":275,"x":718.61,"y":446.4,"radius":4.28,"tilt":-0.29,"flatness":1},{"id":276,"x":711.74,"y":441,"radius":4.61,"tilt":0.25,"flatness":1},{"id":277,"x":730.82,"y":405.96,"radius":5.66,"tilt":-1.09,"flatness":1},{"id":278,"x":737.28,"y":395.65,"radius":5.96,"tilt":0.09,"flatness":1},{"id":279,"x":694.72,"y":444.55,"radius":5.18,"tilt":-0.9,"flatness":1},{"id":280,"x":702.32,"y":436.77,"radius":5.8,"tilt":-0.74,"flatness":1},{"id":281,"x":715.27,"y":431.19,"radius":5.89,"tilt":-0.3,"flatness":1},{"id":282,"x":720,"y":416.69,"radius":6.28,"tilt":-0.76,"flatness":1},{"id":283,"x":733.35,"y":384.92,"radius":5.67,"tilt":-0.76,"flatness":1},{"id":284,"x":762.47,"y":474.15,"radius":5.43,"tilt":0.73,"flatness":1},{"id":285,"x":756.17,"y":447.3,"radius":5.58,"tilt":0.87,"flatness":1},{"id":286,"x":753.3,"y":437.68,"radius":4.69,"tilt":0.88,"flatness":1},{"id":287,"x":752.04,"y":428.63,"radius":4.52,"tilt":0.88,"flatness":1},{"id":288,"x":736.25,"y":374.35,"radius":5.59,"tilt":0.24,"flatness":1},{"id":289,"x":735.26,"y":363.38,"radius":5.72,"tilt":0.61,"flatness":1},{"id":290,"x":704.31,"y":425.04,"radius":6.37,"tilt":-0.61,"flatness":1},{"id":291,"x":715.62,"y":405.61,"radius":5.74,"tilt":-0.21,"flatness":1},{"id":292,"x":726.18,"y":373.47,"radius":4.56,"tilt":-0.45,"flatness":1},{"id":293,"x":708.22,"y":413.89,"radius":5.48,"tilt":-0.72,"flatness":1},{"id":294,"x":723.44,"y":398.97,"radius":4.57,"tilt":0.52,"flatness":1},{"id":295,"x":714.79,"y":395.31,"radius":4.72,"tilt":-0.55,"flatness":1},{"id":296,"x":726.6,"y":356.86,"radius":5.22,"tilt":-0.8,"flatness":1},{"id":297,"x":751.85,"y":419.56,"radius":4.8,"tilt":0.56,"flatness":1},{"id":298,"x":733.21,"y":349.57,"radius":4.7,"tilt":0.37,"flatness":1}],"water":{"blobs":[{"units":49,"is_set":true},{"units":57,"is_set":true},{"units":59,"is_set":true},{"units":75,"is_set":true},{"units":65,"is_set":true},{"units":60,"is_set":true},{"units":41,"is_set":true},{"units":72,"is_set":true},{"units":55,"is_set":true},{"units":63,"is_set":true},{"units":57,"is_set":true},{"units":58,"is_set":true},{"units":58,"is_set":true},{"units":53,"is_set":true},{"units":55,"is_set":true},{"units":35,"is_set":true},{"units":55,"is_set":true},{"units":52,"is_set":true},{"units":65,"is_set":true},{"units":41,"is_set":true},{"units":51,"is_set":true},{"units":46,"is_set":true},{"units":49,"is_set":true},{"units":50,"is_set":true},{"units":48,"is_set":true},{"units":50,"is_set":true},{"units":49,"is_set":true},{"units":48,"is_set":true},{"units":31,"is_set":true},{"units":82,"is_set":true},{"units":48,"is_set":true},{"units":47,"is_set":true},{"units":87,"is_set":true},{"units":45,"is_set":true},{"units":47,"is_set":true},{"units":42,"is_set":true},{"units":45,"is_set":true},{"units":45,"is_set":true},{"units":80,"is_set":true},{"units":43,"is_set":true},{"units":44,"is_set":true},{"units":43,"is_set":true},{"units":43,"is_set":true},{"units":40,"is_set":true},{"units":46,"is_set":true},{"units":43,"is_set":true},{"units":46,"is_set":true},{"units":61,"is_set":true},{"units":92,"is_set":true},{"units":31,"is_set":true},{"units":45,"is_set":true},{"units":42,"is_set":true},{"units":40,"is_set":true},{"units":106,"is_set":true},{"units":103,"is_set":true},{"units":39,"is_set":true},{"units":38,"is_set":true},{"units":116,"is_set":true},{"units":32,"is_set":true},{"units":134,"is_set":true},{"units":35,"is_set":true},{"units":37,"is_set":true},{"units":93,"is_set":true},{"units":40,"is_set":true},{"units":41,"is_set":true},{"units":37,"is_set":true},{"units":44,"is_set":true},{"units":39,"is_set":true},{"units":36,"is_set":true},{"units":34,"is_set":true},{"units":37,"is_set":true},{"units":40,"is_set":true},{"units":39,"is_set":true},{"units":40,"is_set":true},{"units":40,"is_set":true},{"units":39,"is_set":true},{"units":38,"is_set":true},{"units":43,"is_set":true},{"units":30,"is_set":true},{"units":33,"is_set":true},{"units":27,"is_set":true},{"units":38,"is_set":true},{"units":33,"is_set":true},{"units":62,"is_set":true},{"units":41,"is_set":true},{"units":37,"is_set":true},{"units":39,"is_set":true},{"units":26,"is_set":true},{"units":22,"is_set":true},{"units":40,"is_set":true},{"units":53,"is_set":true},{"units":19,"is_set":true},{"units":7,"is_set":true},{"units":38,"is_set":true},{"units":38,"is_set":true},{"units":33,"is_set":true},{"units":21,"is_set":true},{"units":18,"is_set":true},{"units":29,"is_set":true},{"units":47,"is_set":true},{"units":39,"is_set":true},{"units":37,"is_set":true},{"units":9,"is_set":true},{"units":2,"is_set":true},{"units":146,"is_set":true},{"units":39,"is_set":true},{"units":37,"is_set":true},{"units":36,"is_set":true},{"units":37,"is_set":true},{"units":27,"is_set":true},{"units":33,"is_set":true},{"units":139,"is_set":true},{"units":33,"is_set":true},{"units":0,"is_set":true},{"units":28,"is_set":true},{"units":18,"is_set":true},{"units":35,"is_set":true},{"units":1,"is_set":true},{"units":38,"is_set":true},{"units":1,"is_set":true},{"units":1,"is_set":true},{"units":33,"is_set":true},{"units":0,"is_set":true},{"units":1,"is_set":true},{"units":0,"is_set":true},{"units":35,"is_set":true},{"units":0,"is_set":true},{"units":47,"is_set":true},{"units":1,"is_set":true},{"units":0,"is_set":true},{"units":21,"is_set":true},{"units":37,"is_set":true},{"units":0,"is_set":true},{"units":18,"is_set":true},{"units":0,"is_set":true},{"units":0,"is_set":true},{"units":0,"is_set":true},{"units":0,"is_set":true},{"units":20,"is_set":true},{"units":29,"is_set":true},{"units":36,"is_set":true},{"units":0,"is_set":true},{"units":0,"is_set":true},{"units":20,"is_set":true},{"units":37,"is_set":true},{"units":0,"is_set":true},{"units":21,"is_set":true},{"units":36,"is_set":true},{"units":0,"is_set":true},{"units":37,"is_set":true},{"units":0,"is_set":true},{"units":27,"is_set":true},{"units":25,"is_set":true},{"units":18,"is_set":true},{"units":29,"is_set":true},{"units":26,"is_set":true},{"units":25,"is_set":true},{"units":31,"is_set":true},{"units":29,"is_set":true},{"units":30,"is_set":true},{"units":29,"is_set":true},{"units":31,"is_set":true},{"units":30,"is_set":true},{"units":31,"is_set":true},{"units":32,"is_set":true},{"units":3,"is_set":true},{"units":30,"is_set":true},{"units":31,"is_set":true},{"units":31,"is_set":true},{"units":31,"is_set":true},{"units":33,"is_set":true},{"units":33,"is_set":true},{"units":32,"is_set":true},{"units":31,"is_set":true},{"units":33,"is_set":true},{"units":38,"is_set":true},{"units":44,"is_set":true},{"units":34,"is_set":true},{"units":31,"is_set":true},{"units":40,"is_set":true},{"units":1,"is_set":true},{"units":45,"is_set":true},{"units":6,"is_set":true},{"units":46,"is_set":true},{"units":0,"is_set":true},{"units":48,"is_set":true},{"units":34,"is_set":true},{"units":53,"is_set":true},{"units":53,"is_set":true},{"units":0,"is_set":true},{"units":0,"is_set":true},{"units":38,"is_set":true},{"units":60,"is_set":true},{"units":37,"is_set":true},{"units":59,"is_set":true},{"units":43,"is_set":true},{"units":48,"is_set":true},{"units":51,"is_set":true},{"units":61,"is_set":true},{"units":59,"is_set":true},{"units":36,"is_set":true},{"units":37,"is_set":true},{"units":40,"is_set":true},{"units":44,"is_set":true},{"units":37,"is_set":true},{"units":63,"is_set":true},{"units":60,"is_set":true},{"units":42,"is_set":true},{"units":43,"is_set":true},{"units":42,"is_set":true},{"units":62,"is_set":true},{"units":41,"is_set":true},{"units":52,"is_set":true},{"units":40,"is_set":true},{"units":58,"is_set":true},{"units":0,"is_set":true},{"units":63,"is_set":true},{"units":60,"is_set":true},{"units":57,"is_set":true},{"units":0,"is_set":true},{"units":39,"is_set":true},{"units":58,"is_set":true},{"units":60,"is_set":true},{"units":61,"is_set":true},{"units":62,"is_set":true},{"units":59,"is_set":true},{"units":60,"is_set":true},{"units":57,"is_set":true},{"units":55,"is_set":true},{"units":45,"is_set":true},{"units":0,"is_set":true},{"units":30,"is_set":true},{"units":45,"is_set":true},{"units":44,"is_set":true},{"units":45,"is_set":true},{"units":41,"is_set":true},{"units":59,"is_set":true},{"units":31,"is_set":true},{"units":56,"is_set":true},{"units":50,"is_set":true},{"units":184,"is_set":true},{"units":178,"is_set":true},{"units":208,"is_set":true},{"units":202,"is_set":true},{"units":221,"is_set":true},{"units":220,"is_set":true},{"units":165,"is_set":true},{"units":248,"is_set":true},{"units":201,"is_set":true},{"units":140,"is_set":true},{"units":220,"is_set":true},{"units":262,"is_set":true},{"units":277,"is_set":true},{"units":171,"is_set":true},{"units":246,"is_set":true},{"units":268,"is_set":true},{"units":292,"is_set":true},{"units":212,"is_set":true},{"units":255,"is_set":true},{"units":295,"is_set":true},{"units":168,"is_set":true},{"units":194,"is_set":true},{"units":180,"is_set":true},{"units":130,"is_set":true},{"units":211,"is_set":true},{"units":309,"is_set":true},{"units":308,"is_set":true},{"units":299,"is_set":true},{"units":310,"is_set":true},{"units":203,"is_set":true},{"units":317,"is_set":true},{"units":306,"is_set":true},{"units":232,"is_set":true},{"units":234,"is_set":true},{"units":298,"is_set":true},{"units":243,"is_set":true},{"units":255,"is_set":true},{"units":317,"is_set":true},{"units":291,"is_set":true},{"units":224,"is_set":true},{"units":262,"is_set":true},{"units":281,"is_set":true},{"units":317,"is_set":true},{"units":282,"is_set":true},{"units":146,"is_set":true},{"units":264,"is_set":true},{"units":283,"is_set":true},{"units":298,"is_set":true},{"units":287,"is_set":true},{"units":308,"is_set":true},{"units":281,"is_set":true},{"units":332,"is_set":true},{"units":282,"is_set":true},{"units":313,"is_set":true},{"units":337,"is_set":true},{"units":342,"is_set":true},{"units":329,"is_set":true},{"units":301,"is_set":true},{"units":345,"is_set":true}],"poured":196700,"drained":35281,"evaporated":136901}}
